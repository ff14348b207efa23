// Paints a specimen: a title, and under it one sheet in one alphabet.
import extra/term_ui as ui
import extra/tui { Frame, Style }
import ./alphabet { Alphabet }
import ./blocks { line_rows }
import ./glyph { cell_width }
import ./pages { TextArea }
import ./sheets { ChangedCharacter, Sheet }
import ./styles { highlighted, muted }

// A specimen needs a title and a line of text, with one character beside the changed character.
pub const min_specimen_rows = 1 + line_rows
pub const min_specimen_columns = 2 * cell_width

// How many cells a specimen of this size has on each line, and how many lines under its title.
pub fn text_area(columns: Size, rows: Size) -> TextArea {
  TextArea { cells: columns / cell_width, line_count: (rows - 1) / line_rows }
}

pub fn show_specimen(title: Str, font: Alphabet, sheet: Sheet, columns: Size, rows: Size) {
  claim before paint_specimen(_, _, set_in, painted) { set_in == font and painted == sheet }

  ui.canvas(
    width: :fixed(columns),
    height: :fixed(rows),
    (edit frame) => paint_specimen(edit frame, title, font, sheet),
  )
}

fn paint_specimen(edit frame: Frame, title: Str, font: Alphabet, sheet: Sheet) {
  claim before blocks.typeset(_, set_in, _, _) { set_in == font }

  // Given room, each line is set in its own rows.
  claim if old frame.columns >= 20 and old frame.rows >= 9 {
    every i, line in sheet.page.lines {
      any blocks.typeset(_, _, text, top) returned _ { text == line and top == 1 + 8 * i }
    }
  }

  // Given room, the changed character is drawn, and nothing is drawn over it.
  claim if sheet.changed is some(changed) and old frame.columns >= 20 and old frame.rows >= 9 {
    put_changed(font: font, changed: changed) called
  }

  claim after put_changed returned _ { Frame.put never called }

  (columns, rows) = (frame.columns, frame.rows)
  frame.put(0, 0, "─".repeat(columns), muted)
  frame.put(1, 0, " {title} ", Style { color: :cyan, bold: true })
  if columns < min_specimen_columns or rows < min_specimen_rows { return }

  for i, line in sheet.page.lines { blocks.typeset(edit frame, font, line, 1 + i * line_rows) }

  if sheet.changed is some(changed) { put_changed(edit frame, font, changed) }
}

// It takes its line's last whole cell.
fn put_changed(edit frame: Frame, font: Alphabet, changed: ChangedCharacter) {
  proved require frame.columns >= 10 and frame.rows >= 9
  claim if font.glyph(changed.char) is some(own) {
    last blocks.put_glyph(_, drawn, left, top, _) returned _
      and drawn == own
      and 0 <= left <= old frame.columns - 10
      and left == (old frame.columns / 10 - 1) * 10
      and top == 1 + 8 * changed.line
      and if changed.line < (old frame.rows - 1) / 8 { top <= old frame.rows - 8 }
  }

  claim after blocks.put_glyph returned _ { Frame.put never called }

  column = (frame.columns / cell_width - 1) * cell_width
  frame.put(column, 0, if changed.line == 0 { " changed " } else { " changed ↓" }, highlighted)
  if font.glyph(changed.char) is some(drawn) {
    blocks.put_glyph(edit frame, drawn, column, 1 + changed.line * line_rows, highlighted)
  }
}
