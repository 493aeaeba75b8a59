expect ["95", "-70", "12.0", "007"].map(it => read_whole_number(it)) == [95, -70, 12, 7]
expect ["", "-", ".0", "62.5", "62.05", "1.0e1", "1e-1"].all(it => read_whole_number(it) is none)
