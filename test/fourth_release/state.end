
1823737525 16709 22 3 9432
