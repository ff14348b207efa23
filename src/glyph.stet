// One character's pixels, in the cell that all characters share.

pub const cell_width = 10
pub const cell_height = 16

// The cell's last column is always blank, so that neighbors never touch.
pub const ink_width = cell_width - 1

// The row that characters stand on, counted from 0 at the top.
pub const baseline_row = 12

// A place in a drawing, as (x, y). Unlike a row, y is 0 on the baseline and grows upward.
pub type Point = (Int, Int)

pub data Glyph { rows: [[Bool; ink_width]; cell_height] }

// Centers a drawing from side to side. Returns none if it's empty or too large, since cropping
// could turn one character into another.
pub fn Glyph.fit(ink: [Point]) -> Glyph? {
  xs = ink.map(point => point.0)
  left = try xs.min()
  right = try xs.max()
  spare = ink_width - (right - left + 1)
  if spare < 0 { return none }

  var rows = [[false; ink_width]; cell_height]
  for (x, y) in ink {
    row = baseline_row - y
    if not (0 <= row < cell_height) { return none }
    rows[row][x - left + spare / 2] = true
  }

  Glyph { rows }
}

// Everything outside the glyph is blank.
pub fn Glyph.has_ink(self, column: Int, row: Int) -> Bool {
  0 <= row < cell_height and 0 <= column < ink_width and @rows[row][column]
}

// Counts the pixels that differ.
pub fn Glyph.difference(self, other: Glyph) -> Int {
  var count = 0
  for row in 0..cell_height {
    for column in 0..ink_width {
      if @has_ink(column, row) != other.has_ink(column, row) { count += 1 }
    }
  }

  count
}

// Returns a line for each row of the cell, with # for ink and . for paper.
pub fn Glyph.grid(self) -> List<Text> {
  List.filled_by(cell_height, row => {
    var line = ""
    for column in 0..cell_width {
      line.push(if @has_ink(column, row) { '#' } else { '.' })
    }

    line
  })
}
