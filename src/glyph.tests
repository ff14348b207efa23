fn glyph_of(ink: [Point]) -> Glyph { Glyph.fit(ink) else panic("it doesn't fit") }

test "a drawing is centered, and keeps its height above the baseline" {
  grid = glyph_of([(20, 0), (22, 0), (21, 1)]).grid()
  expect grid.size == 16
  expect grid[11] == "....#....." and grid[12] == "...#.#...."
  expect grid.join("").count("#") == 3
}

test "a drawing can fill the cell, apart from its last column" {
  grid = glyph_of([(0, 12), (8, -3)]).grid()
  expect grid[0] == "#........." and grid[15] == "........#."
}

test "a drawing that's too large is refused, and not cropped" {
  expect Glyph.fit([(0, 0), each((9, 0), (0, 13), (0, -4))]) is none
}

expect Glyph.fit([]) is none

test "differences are counted on both sides" {
  wide = glyph_of([(0, 0), (8, 0)])
  expect wide.difference(wide) == 0
  expect wide.difference(glyph_of([(0, 0)])) == 3
}
