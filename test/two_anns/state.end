
890934214 11494 19 2 4954
