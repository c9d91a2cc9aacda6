
1312384314 2994 9 3 2464
