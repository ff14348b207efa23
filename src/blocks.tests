import ./genome { plain }

test "each block character holds two pixels, and a space takes a cell" {
  var frame = Frame.new((30, 8))
  typeset(edit frame, Alphabet.grow(plain), "n p", 0)
  expect frame.text().lines()[3..].map(line => line.trim_end()) == [
    " █▀▀▀▀▄              █▀▀▀▀▄",
    " █    █              █    █",
    " █    █              █    █",
    " ▀    ▀              █▀▀▀▀",
    "                     █",
  ]
}
