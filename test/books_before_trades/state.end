
2650734286 3311 17 2 2266
