fn labels(text: Str) -> List<Text> { read_operations(text).map(operation => operation.label()) }

expect read_words(" cat,dog ,\tCat\u{a0}x1 ") == ["cat", "dog", "Cat", "x1"]
expect read_words(" , ") == []
expect read_words("cafe\u{301}") == ["caf\u{e9}"]
expect read_words("abcdefghijkl don't") == ["abcdefghijkl", "don't"]
expect read_words("abcdefghijklm") fails Mistake { .. }
expect read_words("cat\u{200d}") fails Mistake { .. }
expect read_words("cat;dog") fails Mistake { .. }
expect read_words("user_id _ well-known l’eau") == ["user_id", "_", "well-known", "l’eau"]

// The limit counts characters, and not bytes.
expect read_words("語".repeat(12)) == ["語".repeat(12)]
expect read_words("語".repeat(13)) fails Mistake { .. }

test "a word may have just the ASCII characters that README.md lists, anywhere in it" {
  allowed = "abcdefghijklmnopqrstuvwxyzABCDEFGHIJKLMNOPQRSTUVWXYZ0123456789-_'"
  for code in 0..128 {
    letter = "{Char(u8(code))}"
    for word in ["{letter}", "{letter}b", "a{letter}", "a{letter}b"] {
      words = read_words(word) catch _ { [] }
      expect (words == [word]) == allowed.contains(letter)
    }
  }
}

expect labels("Add cat add\n\nfind cat; remove dog")
  == ["add cat", "add add", "find cat", "remove dog"]

expect read_operations("add cat\n\nput dog") fails Mistake { line: 3, .. }
expect read_operations("add cat\nfind") fails Mistake { line: 2, .. }
expect read_operations("add" + " a".repeat(100)).size == 100
expect read_operations("add" + " a".repeat(101)) fails Mistake { .. }

test "a sequence reads back as it was written" (choices: List<(Verb, u8)>) {
  words = ["cat", "add", "find", "Ünï", "a-b", "7", "user_id", "don't"]
  var operations = choices.map(((verb, pick)) => Operation { verb, word: words[pick % 8] })
  operations.truncate(max_operations)
  expect read_operations(write_operations(operations, separator: each("\n", ";"))) == operations
}
