
3822921503 11225 17 2 5297
