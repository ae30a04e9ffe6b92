
3788244964 19387 64 2 4988
