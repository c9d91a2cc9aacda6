
4012237041 3051 7 3 2757

