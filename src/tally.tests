test "a count has room up to 2^56" { expect count_up((1 << 56) - 101, 100) == (1 << 56) - 1 }
