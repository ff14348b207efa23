// Takes rows from the top, with spaces between them.
fn drawing(rows: Str) -> Glyph {
  var ink = List<glyph.Point>()
  for y, row in rows.words().list().reversed() {
    for x, pixel in row.bytes {
      if pixel == '#' { ink.push((x, y)) }
    }
  }

  Glyph.fit(ink) else panic("it doesn't fit")
}

test "a counter is closed all around, if only by diagonals" {
  expect counters(drawing("### #.. ###")) == 0
  expect counters(drawing(".##. #..# .##.")) == 1
  expect counters(drawing("### #.# ### #.# ###")) == 2
}

test "the edge of the cell doesn't close a counter" {
  expect counters(drawing("######### #........ #########")) == 0
}

test "bars that touch count as one stroke" {
  expect stacked_strokes(drawing("### #.. ### #.. ###")) == 3
  expect stacked_strokes(drawing("### #.. ### ### ###")) == 2
}

test "contrast ignores a move to one side" {
  plain = drawing("# # # #")
  flagged = drawing("### ..# ..# ..#")
  expect plain.difference(flagged) == 8
  (a, b) = (silhouette(plain), silhouette(flagged))
  expect contrast(a, b) == 2 and contrast(b, a) == 2
}

test "contrast ignores a move of any length" {
  var a = Glyph { rows: [[false; ink_width]; cell_height] }, b = copy a
  (a_column, b_column) = (each(0..ink_width), each(0..ink_width))
  for row in 5..13 {
    (a.rows[row][a_column], b.rows[row][b_column]) = (true, true)
  }

  expect contrast(silhouette(a), silhouette(b)) == 0
}

test "ink that's moved past the edge of the cell still counts" {
  wide = silhouette(drawing("#.......#"))
  expect difference(wide, wide, each(-2, -1, 1, 2)) == 4
}

test "a character is clogged by a filled counter, a closed gap or bars that touch" {
  expect not is_clogged('o', drawing("### #.# ###")) and is_clogged('o', drawing("### ### ###"))
  expect not is_clogged('n', drawing("### #.# #.#")) and is_clogged('n', drawing("### #.# ###"))
  expect not is_clogged('s', drawing("### #.. ### ..# ###"))
  expect is_clogged('s', drawing("### #.. ### ###"))
}

test "a k is clogged unless one of its two lowest rows has a gap" {
  expect not is_clogged('k', drawing(each("#.# ##. ##. #.#", "#.# ##. #.# #..")))
  expect is_clogged('k', drawing("#.# ##. ##. ###"))
}
