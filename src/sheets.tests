import ./genome { plain }

test "the changed character is one in which the alphabets differ" {
  book = Alphabet.grow(plain)
  expect most_changed(book, Alphabet.grow(plain.changed(:forms, 1))) == 'y'
}
