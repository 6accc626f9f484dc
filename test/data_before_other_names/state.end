
1165944040 10460 17 2 5570
