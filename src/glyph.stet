// One character's pixels, in the cell that all characters share.

pub const cell_width = 10
pub const cell_height = 16

// The cell's last column is always blank, so that neighbors never touch.
pub const ink_width = cell_width - 1

// The row that characters stand on, counted from 0 at the top.
pub const baseline_row = 12

// A place in a drawing, as (x, y). Unlike a row, y is 0 on the baseline and grows upward.
pub type Point = (Int, Int)

pub data Glyph { rows: [[Bool; ink_width]; cell_height] }

// The glyph has all of the drawing and nothing else, moved `shift` columns to the right.
pub spec fn Glyph.is_whole(self, ink: [Point], shift: Int) -> Bool {
  (every point in ink { @is_inked(point.0 + shift, baseline_row - point.1) })
    and every row in 0..cell_height {
      every column in 0..ink_width {
        if @rows[row][column] {
          any point in ink { point.0 + shift == column and baseline_row - point.1 == row }
        }
      }
    }
}

// Claims read pixels by this, and not by `has_ink`, so that a slip there can't hide itself.
pub spec fn Glyph.is_inked(self, column: Int, row: Int) -> Bool {
  0 <= row < cell_height and 0 <= column < ink_width and @rows[row][column]
}

spec fn centering_shift(ink: [Point]) -> Int {
  xs = ink.map(point => point.0)
  (left, right) = (xs.min() else 0, xs.max() else 0)
  (ink_width - (right - left + 1)) / 2 - left
}

spec fn is_small_enough(ink: [Point]) -> Bool {
  every a in ink {
    -3 <= a.1 <= 12 and every b in ink { a.0 - b.0 < 9 }
  }
}

// Centers a drawing from side to side. Returns none if it's empty or too large, since cropping
// could turn one character into another.
pub fn Glyph.fit(ink: [Point]) -> Glyph? {
  claim if result is some(fitted) { fitted.is_whole(ink, centering_shift(ink)) }
  claim (result is not none) == (ink.size > 0 and is_small_enough(ink))

  xs = ink.map(point => point.0)
  left = try xs.min()
  right = try xs.max()
  spare = ink_width - (right - left + 1)
  if spare < 0 { return none }

  var rows = [[false; ink_width]; cell_height]
  for (x, y) in ink {
    row = baseline_row - y
    if not (0 <= row < cell_height) { return none }
    rows[row][x - left + spare / 2] = true
  }

  Glyph { rows }
}

// Everything outside the glyph is blank.
pub fn Glyph.has_ink(self, column: Int, row: Int) -> Bool {
  0 <= row < cell_height and 0 <= column < ink_width and @rows[row][column]
}

// Counts the pixels that differ.
pub fn Glyph.difference(self, other: Glyph) -> Int {
  var count = 0
  for row in 0..cell_height {
    for column in 0..ink_width {
      if @has_ink(column, row) != other.has_ink(column, row) { count += 1 }
    }
  }

  count
}

// One row of the cell, with # for ink and . for paper.
pub spec fn Glyph.grid_row(self, row: Int) -> [u8] {
  range_list(0, 10).map(column => if @is_inked(column, row) { u8('#') } else { u8('.') })
}

// Returns a line for each row of the cell.
pub fn Glyph.grid(self) -> List<Text> {
  claim result.size == 16 and every row in 0..16 { result[row].bytes == @grid_row(row) }

  List.filled_by(cell_height, row => @grid_line(row))
}

fn Glyph.grid_line(self, row: Int) -> Text {
  claim result.bytes == @grid_row(row)

  var line = ""
  for column in 0..cell_width {
    line.push(if @has_ink(column, row) { '#' } else { '.' })
  }

  line
}
