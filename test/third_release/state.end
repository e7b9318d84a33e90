
3299108367 8115 13 2 5035
