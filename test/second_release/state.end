
3140592667 9975 18 2 4672
