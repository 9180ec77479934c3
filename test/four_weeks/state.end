
1871978429 10307 8 14 8654
