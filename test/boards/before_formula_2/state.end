
2172881763 35911 74 2 4530
