
3850491974 16211 47 2 5702
