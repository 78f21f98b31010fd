
1782822436 11239 22 2 5015
