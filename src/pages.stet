// Breaks any text into lines and pages.

// How many of a text's letters and digits come before some point, however it's broken into lines.
pub type Place = Size

pub data Page { start: Place, lines: List<Text> }

// The room that a page has: how many characters fit on each line, and how many lines there are.
pub data TextArea { cells: Int, line_count: Int } where cells >= 1 and line_count >= 1

pub spec fn Page.fits(self, area: TextArea) -> Bool {
  @lines.size <= area.line_count and every line in @lines { line.size <= area.cells }
}

// A text's letters and digits, in order.
pub spec fn letters(text: [u8]) -> [u8] { text.filter(byte => byte is 'a'..='z' | '0'..='9') }

pub spec fn letters_in(lines: [Text]) -> [u8] { lines.flat_map(line => letters(line.bytes)) }

pub fn count_letters(lines: [Text]) -> Size {
  claim result == letters_in(lines).size

  lines.sum(line => line.bytes.count(byte => byte is 'a'..='z' | '0'..='9'))
}

// Breaks a text into lines. A word is only split if it's longer than a line.
fn wrap(text: Str, cells: Int) -> List<Text> {
  require cells >= 1
  claim letters_in(result) == letters(text.bytes)
  claim every line in result { line.size <= cells }

  var found = List<Text>()
  proof words_have_the_letters(text.bytes)
  for word in text.words() {
    invariant every line in found { line.size <= cells }
    invariant letters_in(found) + _rest.remaining().flat_map(next => letters(next))
      == letters(text.bytes)

    spec earlier = letters_in(found)
    for start in 0..word.size by cells {
      invariant every line in found { line.size <= cells }

      piece = word[start..min(start + cells, word.size)]
      add_piece(edit found, piece, cells)
    }

    prove letters_in(found) == earlier + letters(word.bytes)
  }

  found
}

// It goes on the last line if there's room, and otherwise starts a new one.
fn add_piece(edit lines: List<Text>, piece: Str, cells: Int) {
  claim letters_in(lines) == letters_in(old lines) + letters(piece.bytes)

  if edit lines.last() is some(line) and line.size + 1 + piece.size <= cells {
    line.add(" {piece}")
    spec last = lines.size - 1
    spec above = (old lines)[..last]
    prove old lines == above + [(old lines)[last]] and lines == above + [lines[last]]
  } else {
    lines.push(piece)
  }
}

proof fn words_have_the_letters(text: [u8]) {
  decreases text.size
  claim text.word_list().flat_map(word => letters(word)) == letters(text)

  start = text.word_start(0)
  if start < text.size {
    end = text.word_end(start + 1)
    words_have_the_letters(text[end..])
  }
}

spec fn nth_page(lines: [Text], number: Int, line_count: Int) -> [Text] {
  require number >= 0 and line_count >= 1

  lines[min(number * line_count, lines.size)..min((number + 1) * line_count, lines.size)]
}

// One round of pages has every line, in order.
pub proof fn pages_have_every_line(lines: [Text], line_count: Int) {
  require line_count >= 1
  claim first_pages(lines, lines.size.ceil_div(line_count), line_count) == lines
}

spec fn first_pages(lines: [Text], count: Int, line_count: Int) -> [Text] {
  require count >= 0 and line_count >= 1
  claim result == lines[..min(count * line_count, lines.size)]

  if count == 0 { return [] }
  first_pages(lines, count - 1, line_count) + nth_page(lines, count - 1, line_count)
}

// Returns one screenful of a text that isn't blank. After the last page comes the first again.
pub fn page(text: Str, number: Size, area: TextArea) -> Page {
  spec lines = wrap(text, area.cells)
  spec shown = number % lines.size.ceil_div(area.line_count)
  claim result.lines == nth_page(lines, shown, area.line_count)
  claim result.fits(area)
  claim result.start == letters_in(first_pages(lines, shown, area.line_count)).size

  all = wrap(text, area.cells)
  first = number % all.size.ceil_div(area.line_count) * area.line_count
  Page { start: count_letters(all[..first]), lines: all[first..].first_items(area.line_count) }
}

// Returns the number of the page that holds this place.
pub fn page_holding(text: Str, place: Place, area: TextArea) -> Size {
  spec lines = wrap(text, area.cells)
  claim letters_in(first_pages(lines, result, area.line_count)).size <= place
  claim place < letters_in(first_pages(lines, result + 1, area.line_count)).size

  all = wrap(text, area.cells)
  for number in 0..all.size.ceil_div(area.line_count) {
    if place < count_letters(all.first_items((number + 1) * area.line_count)) { return number }
  }

  panic("that place isn't in the text")
}

// Splits off a line's last word, or its last letter if it's all one word.
pub fn cut_end(line: Str) -> (Text, Text) {
  claim result.0.size < line.size and result.1.size < max(line.size, 2)
  claim letters(result.0.bytes) + letters(result.1.bytes) == letters(line.bytes)

  if line.cut_last(' ') is (start, some(word)) { return (start, word) }
  (line[..line.size - 1], line[line.size - 1..])
}
