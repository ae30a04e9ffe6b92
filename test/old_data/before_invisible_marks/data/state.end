
1953334110 19475 64 2 5122
