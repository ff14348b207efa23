// Chooses the sample text, and sets it in block characters.
import extra/tui { Frame, Style }
import ./alphabet { Alphabet }
import ./glyph { Glyph, cell_height, cell_width }
import ./skeleton { characters, is_listed_once }

// Each of the terminal's rows holds two pixels, which makes them about square.
pub const line_rows = cell_height / 2

// It has every character, and sets the easily confused ones side by side.
pub const sample =
  "glyphs 1il 0o8 sphinx of black quartz judge my vow 01234 56789 5s 2z 6b 9gq rn m uv"

// How many of a text's letters and digits come before some point, however it's broken into lines.
pub type Place = Size

// What a specimen shows at one time.
pub data Sheet { start: Place, lines: List<Text>, changed: ChangedCharacter? = none }

// A character in which A and B differ. It isn't part of the text, and takes this line's last cell.
pub data ChangedCharacter { char: Char, line: Size = 0 }

// All of it is within these cells and lines, and the changed character covers none of the text.
pub spec fn Sheet.fits(self, cells: Int, line_count: Int) -> Bool {
  lines_fit(@lines, cells, line_count)
    and if @changed is some(shown) {
      shown.line < line_count and (shown.line >= @lines.size or @lines[shown.line].size < cells)
    }
}

pub spec fn lines_fit(lines: [Text], cells: Int, line_count: Int) -> Bool {
  lines.size <= line_count and every line in lines { line.size <= cells }
}

pub spec fn Sheet.tells_apart(self, a: Alphabet, b: Alphabet) -> Bool {
  if @changed is some(shown) { return a.glyph(shown.char) != b.glyph(shown.char) }
  has_difference(@lines, a, b)
}

spec fn has_difference(lines: [Text], a: Alphabet, b: Alphabet) -> Bool {
  any line in lines {
    any char in line.char_list() { a.glyph(char) != b.glyph(char) }
  }
}

// A text's letters and digits, in order.
spec fn letters(text: [u8]) -> [u8] { text.filter(byte => byte is 'a'..='z' | '0'..='9') }
spec fn letters_in(lines: [Text]) -> [u8] { lines.flat_map(line => letters(line.bytes)) }

fn count_letters(lines: [Text]) -> Size {
  claim result == letters_in(lines).size

  lines.sum(line => line.bytes.count(byte => byte is 'a'..='z' | '0'..='9'))
}

// Breaks a text into lines. A word is only split if it's longer than a line.
fn wrap(text: Str, cells: Int) -> List<Text> {
  require cells >= 1
  claim letters_in(result) == letters(text.bytes)
  claim every line in result { line.size <= cells }

  var found = List<Text>()
  proof words_have_the_letters(text.bytes)
  for word in text.words() {
    invariant every line in found { line.size <= cells }
    invariant letters_in(found) + _rest.remaining().flat_map(next => letters(next))
      == letters(text.bytes)

    spec earlier = letters_in(found)
    for start in 0..word.size by cells {
      invariant every line in found { line.size <= cells }

      piece = word[start..min(start + cells, word.size)]
      add_piece(edit found, piece, cells)
    }

    prove letters_in(found) == earlier + letters(word.bytes)
  }

  found
}

// It goes on the last line if there's room, and otherwise starts a new one.
fn add_piece(edit lines: List<Text>, piece: Str, cells: Int) {
  claim letters_in(lines) == letters_in(old lines) + letters(piece.bytes)

  if edit lines.last() is some(line) and line.size + 1 + piece.size <= cells {
    line.add(" {piece}")
    spec last = lines.size - 1
    spec above = (old lines)[..last]
    prove old lines == above + [(old lines)[last]] and lines == above + [lines[last]]
  } else {
    lines.push(piece)
  }
}

proof fn words_have_the_letters(text: [u8]) {
  decreases text.size
  claim text.word_list().flat_map(word => letters(word)) == letters(text)

  start = text.word_start(0)
  if start < text.size {
    end = text.word_end(start + 1)
    words_have_the_letters(text[end..])
  }
}

spec fn nth_page(lines: [Text], number: Int, line_count: Int) -> [Text] {
  require number >= 0 and line_count >= 1

  lines[min(number * line_count, lines.size)..min((number + 1) * line_count, lines.size)]
}

// One round of pages has every line, in order.
pub proof fn pages_have_every_line(lines: [Text], line_count: Int) {
  require line_count >= 1
  claim first_pages(lines, lines.size.ceil_div(line_count), line_count) == lines
}

spec fn first_pages(lines: [Text], count: Int, line_count: Int) -> [Text] {
  require count >= 0 and line_count >= 1
  claim result == lines[..min(count * line_count, lines.size)]

  if count == 0 { return [] }
  first_pages(lines, count - 1, line_count) + nth_page(lines, count - 1, line_count)
}

// Returns one screenful of a text that isn't blank. After the last page comes the first again.
pub fn page(text: Str, number: Size, cells: Int, line_count: Int) -> Sheet {
  require cells >= 1 and line_count >= 1
  spec lines = wrap(text, cells)
  claim result.lines == nth_page(lines, number % lines.size.ceil_div(line_count), line_count)
  claim lines_fit(result.lines, cells, line_count) and result.changed is none
  claim result.start
    == letters_in(first_pages(lines, number % lines.size.ceil_div(line_count), line_count)).size

  all = wrap(text, cells)
  first = number % all.size.ceil_div(line_count) * line_count
  Sheet { start: count_letters(all[..first]), lines: all[first..].first_items(line_count) }
}

// Returns the number of the page that holds this place.
pub fn page_holding(text: Str, place: Place, cells: Int, line_count: Int) -> Size {
  require cells >= 1 and line_count >= 1
  spec lines = wrap(text, cells)
  claim letters_in(first_pages(lines, result, line_count)).size <= place
  claim place < letters_in(first_pages(lines, result + 1, line_count)).size

  all = wrap(text, cells)
  for number in 0..all.size.ceil_div(line_count) {
    if place < count_letters(all.first_items((number + 1) * line_count)) { return number }
  }

  panic("that place isn't in the text")
}

// Lays out a page of the built-in sample, which always has the changed character beside it.
pub fn sample_sheet(number: Size, a: Alphabet, b: Alphabet, cells: Int, line_count: Int) -> Sheet {
  require cells >= 2 and line_count >= 1
  claim result.fits(cells, line_count) and result.changed is not none
  claim if a.glyphs != b.glyphs { result.tells_apart(a, b) }

  shown = page(sample, number, cells - 1, line_count)
  Sheet { ..shown, changed: ChangedCharacter { char: most_changed(a, b) } }
}

// Lays out a page of her own text, which only has the changed character if it would otherwise look
// the same in both alphabets. If the page is full, that pushes its end to an extra page.
pub fn own_sheets(
  whole: Sheet,
  a: Alphabet,
  b: Alphabet,
  cells: Int,
  line_count: Int,
) -> (Sheet, Sheet?) {
  require cells >= 2 and line_count >= 1
  proved require lines_fit(whole.lines, cells, line_count)
  spec sheets = if result.1 is some(extra) { [result.0, extra] } else { [result.0] }
  claim every sheet in sheets { sheet.fits(cells, line_count) }
  claim if a.glyphs != b.glyphs {
    every sheet in sheets { sheet.tells_apart(a, b) }
  }

  claim sheets.flat_map(sheet => letters_in(sheet.lines)) == letters_in(whole.lines)
  claim result.0.start == whole.start
  claim if result.1 is some(extra) { extra.start == whole.start + letters_in(result.0.lines).size }

  // The text gives up no more room than it has to.
  spec is_full = whole.lines.size == line_count and every line in whole.lines { line.size == cells }
  claim (result.0.changed is none) == has_difference(whole.lines, a, b)
  claim if has_difference(whole.lines, a, b) or not is_full {
    result.0.lines == whole.lines and result.1 is none
  }

  Sheet { start, lines, .. } = whole
  if lines.any(line => line.char_list().any(char => a.glyph(char) != b.glyph(char))) {
    return (Sheet { start, lines }, none)
  }

  char = most_changed(a, b)
  free = lines.find_where(line => line.size < cells) else lines.size
  if free < line_count {
    return (Sheet { start, lines, changed: ChangedCharacter { char, line: free } }, none)
  }

  last = lines.size - 1
  (rest, end) = cut_end(lines[last])
  shortened = Sheet {
    start,
    lines: lines[..last] + [rest],
    changed: ChangedCharacter { char, line: last },
  }

  cut = start + count_letters(shortened.lines)
  (shortened, Sheet { start: cut, lines: [end], changed: ChangedCharacter { char } })
}

// Splits off a line's last word, or its last letter if it's all one word.
fn cut_end(line: Str) -> (Text, Text) {
  claim result.0.size < line.size and result.1.size < max(line.size, 2)
  claim letters(result.0.bytes) + letters(result.1.bytes) == letters(line.bytes)

  if line.cut_last(' ') is (start, some(word)) { return (start, word) }
  (line[..line.size - 1], line[line.size - 1..])
}

// Returns the character in which two alphabets differ most. A fine change may miss all of the text
// that fits on the screen, so this one is shown beside it.
pub fn most_changed(a: Alphabet, b: Alphabet) -> Char {
  claim if a.glyphs != b.glyphs { a.glyph(result) != b.glyph(result) }

  var best = 0, most = -1
  for i in 0..characters.size {
    invariant if most < 0 {
      most == -1 and every j in 0..i { a.glyphs[j] == b.glyphs[j] }
    } else {
      a.glyphs[best] != b.glyphs[best]
    }

    change = a.glyphs[i].difference(b.glyphs[i])
    if a.glyphs[i] != b.glyphs[i] and change > most { (best, most) = (i, change) }
  }

  characters[best]
}

// Draws one line of text, with its top left corner at this column and row of the frame.
pub fn typeset(edit frame: Frame, font: Alphabet, text: Str, left: Int, top: Int, style: Style) {
  // Each glyph is this alphabet's own, and is in its character's cell.
  claim before put_glyph(_, drawn, column, row, _) {
    row == top
      and any i, char in text.char_list() { font.glyph(char) == drawn and column == left + 10 * i }
  }

  // No character is left out.
  claim every i, char in text.char_list() {
    font.glyph(char) is none
      or any put_glyph(_, _, column, _, _) returned _ { column == left + 10 * i }
  }

  claim never uses Frame.put except [put_glyph]

  for i, char in text.char_list() {
    drawn = font.glyph(char) else continue
    put_glyph(edit frame, drawn, left + i * cell_width, top, style)
  }
}

pub fn put_glyph(edit frame: Frame, drawn: Glyph, left: Int, top: Int, style: Style) {
  // It puts each of the glyph's rows in its place, and nothing else.
  claim before Frame.put(_, column, row, text, _) {
    column == left and top <= row < top + 8 and text.bytes == block_row(drawn, row - top)
  }

  claim every row in top..top + 8 {
    any Frame.put(_, _, put_row, _, _) returned _ { put_row == row }
  }

  for row in 0..line_rows { frame.put(left, top + row, blocks(drawn, row), style) }
}

// What one of the terminal's rows has to show, for two rows of a glyph.
spec fn block_row(drawn: Glyph, row: Int) -> [u8] {
  range_list(0, 10).flat_map(column => block_at(drawn, column, row))
}

spec fn block_at(drawn: Glyph, column: Int, row: Int) -> [u8] {
  match (drawn.is_inked(column, 2 * row), drawn.is_inked(column, 2 * row + 1)) {
    (true, true) => "\u{2588}".bytes   // The full block.
    (true, false) => "\u{2580}".bytes  // The upper half.
    (false, true) => "\u{2584}".bytes  // The lower half.
    (false, false) => " ".bytes
  }
}

fn blocks(drawn: Glyph, row: Int) -> Text {
  claim result.bytes == block_row(drawn, row)

  var line = ""
  for column in 0..cell_width {
    line.add(block(drawn.has_ink(column, 2 * row), drawn.has_ink(column, 2 * row + 1)))
  }

  line
}

table block(upper: Bool, lower: Bool) -> Str {
  true  | true  => "█"
  true  | false => "▀"
  false | true  => "▄"
  false | false => " "
}
