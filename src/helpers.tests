// What the tests of several modules share.
import ./alphabet { Alphabet }
import ./genome
import ./grids
import ./kept { Kept }
import ./skeleton { characters }

pub fn index_of(char: Char) -> Size {
  characters.find(char) else panic("{char} isn't in the alphabet")
}

// Keeps these characters at this alphabet's pixels.
pub fn kept_from(font: Alphabet, names: Str) -> Kept {
  var kept = Kept.new()
  for char in names.chars { kept = kept.changed(index_of(char), font.glyph(char)) }
  kept
}

// What s writes at the start of a new session.
pub fn plain_file() -> Text { grids.text(Alphabet.grow(genome.plain)) }

// A character's 16 rows in a saved file.
pub fn grid_in(file: Str, char: Char) -> List<Text> {
  file.split_text("\n\n").list()[1 + index_of(char)].lines()[1..].map(row => "{row}")
}

pub fn with_grid(file: Str, char: Char, rows: [Text]) -> Text {
  file.replace("\n{char}\n{grid_in(file, char).join("\n")}", "\n{char}\n{rows.join("\n")}")
}

// Each pixel is a row and a column, counted from 1.
pub fn with_ink(file: Str, char: Char, pixels: [(Int, Int)]) -> Text {
  var rows = grid_in(file, char)
  for (row, column) in pixels {
    rows[row - 1] = "{rows[row - 1][..column - 1]}#{rows[row - 1][column..]}"
  }

  with_grid(file, char, rows)
}

// Whether row 12 or 13 of a grid has a blank with ink on both sides.
pub fn has_gap(rows: [Text]) -> Bool { rows[11..13].any(row => row.trim_chars(".").contains(".")) }

// Whether a grid has ink in row 13, and below that exactly if the character has a tail.
pub fn sits_on_baseline(char: Char, rows: [Text]) -> Bool {
  rows[12].contains("#") and rows[13..].join("").contains("#") == "gjpqy".contains("{char}")
}

// The plain file, with a second bowl in its g.
pub fn two_bowl_file() -> Text { with_ink(plain_file(), 'g', [(14, 2), (15, 2)]) }

// The plain file, with the plain o as its c, and these pixels added to its o.
pub fn o_as_c_file(pixels: [(Int, Int)]) -> Text {
  with_ink(with_grid(plain_file(), 'c', grid_in(plain_file(), 'o')), 'o', pixels)
}

// A character's name, each of its rows as bits, and how many pixels of ink it has.
type Drawing { name: Text, rows: List<Int>, ink: Int }

// Lists the pairs in a saved file that are under three pixels apart, each as in "bh 1". It
// shares no code with the program's own count of pixels, so that one slip can't fool both.
pub fn close_pairs(saved: Str) -> List<Text> {
  drawings = saved.split_text("\n\n").list()[1..].map(section => read_drawing(section))
  expect drawings.size == 36

  var found = List<Text>()
  for i, b in drawings {
    for a in drawings[..i] {
      // No move makes up for a difference in ink, and skipping those pairs keeps the tests quick.
      if (a.ink - b.ink).abs() >= 3 { continue }
      pixels = pixels_apart(a.rows, b.rows)
      if pixels < 3 { found.push("{a.name}{b.name} {pixels}") }
    }
  }

  found
}

fn read_drawing(section: Str) -> Drawing {
  lines = section.lines()
  rows = lines[1..].map(line => {
    var bits = 0
    for pixel in line.bytes {
      bits = 2 * bits + if pixel == '#' { 1 } else { 0 }
    }

    bits
  })

  Drawing { name: lines[0], rows, ink: rows.sum(row => row.count_ones()) }
}

// Slides one drawing all the way across the other, and takes their best overlap.
fn pixels_apart(a: [Int], b: [Int]) -> Int {
  var least = Int.max_value()
  for shift in 0..=20 {
    var count = 0
    for i, row in a { count += ((row << 10) ^ (b[i] << shift)).count_ones() }
    least = min(least, count)
  }

  least
}
