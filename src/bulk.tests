const size = chunk_words + 3

test "a long copy gets the words that were there before, however the two overlap" {
  (from, to) = (each(0, 1, size - 1, size), each(0, 1, size - 1, size))
  var words = List.filled_by(2 * size + 1, at => at), wanted = copy words
  copy_within(edit words, from, to, size)
  wanted.copy_items(from, to, size)
  expect words == wanted
}

test "one word makes two long runs differ" {
  var words = List.filled(size, 1)
  clear(edit words)
  expect are_equal(words, List.filled(size, 0))
  words[each(0, chunk_words - 1, chunk_words, size - 1)] = 1
  expect not are_equal(words, List.filled(size, 0))
}
