expect dancer_count(0) == 0
expect dancer_count(1) == 1
expect dancer_count(9) == 5
expect dancer_count(100) == 13
