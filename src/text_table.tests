test "each column has its own title, alignment and cells" {
  words: List<Text> = ["a", "elephantine"]
  expect render(words, word => [left("word", word), right("size", "{word.size}")])
    == "word         size\na               1\nelephantine    11\n"
}
