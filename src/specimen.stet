// Chooses the sample text, and sets it in block characters.
import extra/tui { Frame, Style }
import ./alphabet { Alphabet }
import ./glyph { cell_height, cell_width }
import ./skeleton { characters }

// Each of the terminal's rows holds two pixels, which makes them about square.
pub const line_rows = cell_height / 2

// It has every character, and sets the easily confused ones side by side.
const sample = "glyphs 1il 0o8 sphinx of black quartz judge my vow 01234 56789 5s 2z 6b 9gq rn m uv"

// Breaks the sample into lines. A word is only split if it's longer than a line.
fn lines(cells: Int) -> List<Text> {
  require cells >= 1

  var found = List<Text>()
  for word in sample.words() {
    for start in 0..word.size by cells {
      piece = word[start..].first_bytes(cells)
      if edit found.last() is some(line) and line.size + 1 + piece.size <= cells {
        line.add(" {piece}")
      } else {
        found.push(piece)
      }
    }
  }

  found
}

// Returns one screenful of the sample. After the last page comes the first again.
pub fn page(number: Size, cells: Int, line_count: Int) -> List<Text> {
  require cells >= 1 and line_count >= 1

  all = lines(cells)
  start = number % all.size.ceil_div(line_count) * line_count
  copy all[start..].first_items(line_count)
}

// Returns the character in which two alphabets differ most. A fine change may miss all of the text
// that fits on the screen, so this one is always shown beside it.
pub fn telltale(a: Alphabet, b: Alphabet) -> Char {
  claim if a.glyphs != b.glyphs { a.glyph(result) != b.glyph(result) }

  var best = 0, most = -1
  for i in 0..characters.size {
    invariant if most < 0 {
      most == -1 and every j in 0..i { a.glyphs[j] == b.glyphs[j] }
    } else {
      a.glyphs[best] != b.glyphs[best]
    }

    change = a.glyphs[i].difference(b.glyphs[i])
    if a.glyphs[i] != b.glyphs[i] and change > most { (best, most) = (i, change) }
  }

  proof is_listed_once(best)
  characters[best]
}

// Looking a character up leads back to its own glyph.
proof fn is_listed_once(index: Int) {
  require 0 <= index < characters.size
  claim characters.find(characters[index]) == index
}

// Draws one line of text, with its top left corner at this column and row of the frame.
pub fn typeset(edit frame: Frame, font: Alphabet, text: Str, left: Int, top: Int, style: Style) {
  for i, char in text.char_list() {
    drawn = font.glyph(char) else continue
    for row in 0..line_rows {
      var blocks = ""
      for column in 0..cell_width {
        blocks.add(block(drawn.has_ink(column, 2 * row), drawn.has_ink(column, 2 * row + 1)))
      }

      frame.put(left + i * cell_width, top + row, blocks, style)
    }
  }
}

table block(upper: Bool, lower: Bool) -> Str {
  true  | true  => "█"
  true  | false => "▀"
  false | true  => "▄"
  false | false => " "
}
