test "each column has its own title, alignment and cells" {
  words: List<Text> = ["a", "elephantine"]
  var sizes = TextTable(words)
  sizes.column("word", :left, word => word)
  sizes.column("size", :right, word => "{word.size}")
  expect sizes.render() == "word         size\na               1\nelephantine    11\n"
}
