
951374960 2627 12 2 1995
