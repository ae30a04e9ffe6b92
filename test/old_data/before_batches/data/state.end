
2043023779 13695 35 2 5168
