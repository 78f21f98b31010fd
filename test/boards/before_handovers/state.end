
3329351550 9267 17 2 4582
