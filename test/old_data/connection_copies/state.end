
1047481157 73489 85 2 6898
