// Draws an alphabet's pixels in the terminal's block characters.
import extra/tui { Frame, Style }
import ./alphabet { Alphabet }
import ./glyph { Glyph, cell_height, cell_width }

// Each of the terminal's rows holds two pixels, which makes them about square.
pub const line_rows = cell_height / 2

// Draws one line of text, from the frame's left edge, with its top at this row.
pub fn typeset(edit frame: Frame, font: Alphabet, text: Str, top: Int) {
  // Each glyph is this alphabet's own, and is in its character's cell.
  claim before put_glyph(_, drawn, column, row, _) {
    row == top
      and any i, char in text.char_list() { font.glyph(char) == drawn and column == 10 * i }
  }

  // No character is left out.
  claim every i, char in text.char_list() {
    font.glyph(char) is none or any put_glyph(_, _, column, _, _) returned _ { column == 10 * i }
  }

  claim never uses Frame.put except [put_glyph]

  for i, char in text.char_list() {
    drawn = font.glyph(char) else continue
    put_glyph(edit frame, drawn, i * cell_width, top, Style {})
  }
}

pub fn put_glyph(edit frame: Frame, drawn: Glyph, left: Int, top: Int, style: Style) {
  // It puts each of the glyph's rows in its place, and nothing else.
  claim before Frame.put(_, column, row, text, _) {
    column == left and top <= row < top + 8 and text.bytes == block_row(drawn, row - top)
  }

  claim every row in top..top + 8 {
    any Frame.put(_, _, put_row, _, _) returned _ { put_row == row }
  }

  for row in 0..line_rows { frame.put(left, top + row, row_text(drawn, row), style) }
}

// What one of the terminal's rows has to show, for two rows of a glyph.
spec fn block_row(drawn: Glyph, row: Int) -> [u8] {
  range_list(0, 10).flat_map(column => block_at(drawn, column, row))
}

spec fn block_at(drawn: Glyph, column: Int, row: Int) -> [u8] {
  match (drawn.is_inked(column, 2 * row), drawn.is_inked(column, 2 * row + 1)) {
    (true, true) => "\u{2588}".bytes   // The full block.
    (true, false) => "\u{2580}".bytes  // The upper half.
    (false, true) => "\u{2584}".bytes  // The lower half.
    (false, false) => " ".bytes
  }
}

fn row_text(drawn: Glyph, row: Int) -> Text {
  claim result.bytes == block_row(drawn, row)

  var line = ""
  for column in 0..cell_width {
    line.add(block(drawn.has_ink(column, 2 * row), drawn.has_ink(column, 2 * row + 1)))
  }

  line
}

table block(upper: Bool, lower: Bool) -> Str {
  true  | true  => "█"
  true  | false => "▀"
  false | true  => "▄"
  false | false => " "
}
