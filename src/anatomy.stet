// Measures the features by which a reader knows a character.
import ./glyph { Glyph, cell_height, ink_width }

const sides = [(1, 0), (-1, 0), (0, 1), (0, -1)]

// Counts the spaces that ink encloses, of which o has one and 8 has two.
pub fn counters(drawn: Glyph) -> Int {
  var filled = copy drawn, count = 0
  for row in 0..cell_height {
    for column in 0..ink_width {
      if not filled.rows[row][column] and not flood(edit filled, column, row) { count += 1 }
    }
  }

  count
}

// Fills a blank area with ink, and returns whether it was open to the outside.
fn flood(edit drawn: Glyph, first_column: Int, first_row: Int) -> Bool {
  var pending: List<(Int, Int)> = [(first_column, first_row)]
  var is_open = false
  while pending.pop() is some((column, row)) {
    if not (0 <= row < cell_height and 0 <= column < ink_width) {
      is_open = true
    } else if not drawn.rows[row][column] {
      drawn.rows[row][column] = true
      for (across, down) in sides { pending.push((column + across, row + down)) }
    }
  }

  is_open
}

// Returns the most separate strokes that one column crosses, which is three in an e.
pub fn stacked_strokes(drawn: Glyph) -> Int {
  var most = 0
  for column in 0..ink_width {
    var count = 0
    for row in 0..cell_height {
      if drawn.has_ink(column, row) and not drawn.has_ink(column, row - 1) { count += 1 }
    }

    most = max(most, count)
  }

  most
}

// Each of a glyph's rows as bits. An alphabet has 630 pairs to compare, which is too slow to do a
// pixel at a time.
pub type Silhouette { rows: [u16; cell_height] }

pub fn silhouette(drawn: Glyph) -> Silhouette {
  var rows = [u16(0); cell_height]
  for row, pixels in drawn.rows {
    for column, is_ink in pixels {
      if is_ink { rows[row] |= u16(1) << column }
    }
  }

  Silhouette { rows }
}

// Counts the pixels that tell two glyphs apart. A reader doesn't notice that a character sits a
// little to one side, so this takes their closest overlap.
pub fn contrast(a: Silhouette, b: Silhouette) -> Int {
  claim if a == b { result == 0 }

  var least = difference(a, b, 0)
  for shift in [-2, -1, 1, 2] { least = min(least, difference(a, b, shift)) }
  least
}

// Counts the pixels that differ, once `b` has been moved `shift` columns to the right.
fn difference(a: Silhouette, b: Silhouette, shift: Int) -> Int {
  // Only ever shifting bits up means that ink which leaves the cell still counts.
  (a_shift, b_shift) = (max(-shift, 0), max(shift, 0))
  var count = 0
  for row in 0..cell_height {
    count += ((Int(a.rows[row]) << a_shift) ^ (Int(b.rows[row]) << b_shift)).count_ones()
  }

  count
}

// Heavy strokes can fill a counter or run together, and serifs can close a gap that should be open.
pub fn is_clogged(char: Char, drawn: Glyph) -> Bool {
  (fewest, most) = allowed_counters(char)
  not (fewest <= counters(drawn) <= most) or stacked_strokes(drawn) < bars(char)
}

table allowed_counters(char: Char) -> (Int, Int) {
  'a' or 'b' or 'd' or 'e' or 'g' or 'o' or 'p' or 'q' or '6' or '9' => (1, 1)
  '0'  => (1, 2)  // It has a dot or a slash.
  '8'  => (2, 2)
  else => (0, 0)
}

table bars(char: Char) -> Int {
  'e' or 'g' or 's' or 'z' or '2' or '3' or '5' or '6' or '8' or '9' => 3
  else => 1
}
