
3396376928 10596 25 2 4599
