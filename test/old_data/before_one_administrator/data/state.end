
11027539 5774 5 3 5478
8
