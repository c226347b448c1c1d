// 99 × 31² + 97 × 31 + 116
expect hash_of("cat") == 98_262
expect home_of("cat", 8) == 6 and home_of("cat", 32) == 22

// These are well known from Java, where the last is the most negative int.
expect hash_of("Aa") == hash_of("BB")
expect hash_of("polygenelubricants") == 2_147_483_648

expect slot_after(6, 1, 8) == 7 and slot_after(6, 2, 8) == 0
expect gap(6, 6, 8) == 0 and gap(6, 1, 8) == 3
