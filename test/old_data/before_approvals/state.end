
3024639353 8954 16 2 5527
