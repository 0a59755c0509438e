
1984684536 4523 15 2 3487
