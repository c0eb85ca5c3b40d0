
3296780639 2683 12 2 2079
