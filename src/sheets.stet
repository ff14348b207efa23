// What a specimen shows at one time: a page of text, and the changed character if it needs one.
import ./alphabet { Alphabet }
import ./pages { Page, TextArea, count_letters, cut_end, letters_in }
import ./skeleton { characters }

// It has every character, and sets the easily confused ones side by side.
pub const sample =
  "glyphs 1il 0o8 sphinx of black quartz judge my vow 01234 56789 5s 2z 6b 9gq rn m uv"

pub data Sheet { page: Page, changed: ChangedCharacter? = none }

// A character in which A and B differ. It isn't part of the text, and takes this line's last cell.
pub data ChangedCharacter { char: Char, line: Size = 0 }

// One page of the text. `extra` has its end, if the changed character pushed that off the first.
pub data Sheets { first: Sheet, extra: Sheet? = none }

pub spec fn Sheets.list(self) -> [Sheet] {
  if @extra is some(extra) { [@first, extra] } else { [@first] }
}

// All of it is within the area, and the changed character covers none of the text.
pub spec fn Sheet.fits(self, area: TextArea) -> Bool {
  lines = @page.lines
  @page.fits(area)
    and if @changed is some(shown) {
      shown.line < area.line_count
        and (shown.line >= lines.size or lines[shown.line].size < area.cells)
    }
}

pub spec fn Sheet.tells_apart(self, a: Alphabet, b: Alphabet) -> Bool {
  if @changed is some(shown) { return a.glyph(shown.char) != b.glyph(shown.char) }
  has_difference(@page.lines, a, b)
}

spec fn has_difference(lines: [Text], a: Alphabet, b: Alphabet) -> Bool {
  any line in lines {
    any char in line.char_list() { a.glyph(char) != b.glyph(char) }
  }
}

// Lays out a page of the built-in sample, which always has the changed character beside it.
pub fn sample_sheet(number: Size, a: Alphabet, b: Alphabet, area: TextArea) -> Sheet {
  require area.cells >= 2
  claim result.fits(area) and result.changed is not none
  claim if a.glyphs != b.glyphs { result.tells_apart(a, b) }

  page = pages.page(sample, number, TextArea { ..area, cells: area.cells - 1 })
  Sheet { page, changed: ChangedCharacter { char: most_changed(a, b) } }
}

// Lays out a page of her own text, which only has the changed character if it would otherwise look
// the same in both alphabets. If the page is full, that pushes its end to an extra page.
pub fn own_sheets(whole: Page, a: Alphabet, b: Alphabet, area: TextArea) -> Sheets {
  require area.cells >= 2
  proved require whole.fits(area)
  claim every sheet in result.list() { sheet.fits(area) }
  claim if a.glyphs != b.glyphs {
    every sheet in result.list() { sheet.tells_apart(a, b) }
  }

  claim result.list().flat_map(sheet => letters_in(sheet.page.lines)) == letters_in(whole.lines)
  claim result.first.page.start == whole.start
  claim if result.extra is some(extra) {
    extra.page.start == whole.start + letters_in(result.first.page.lines).size
  }

  // The text gives up no more room than it has to.
  spec is_full = whole.lines.size == area.line_count
    and every line in whole.lines { line.size == area.cells }
  claim (result.first.changed is none) == has_difference(whole.lines, a, b)
  claim if has_difference(whole.lines, a, b) or not is_full {
    result.first.page.lines == whole.lines and result.extra is none
  }

  Page { start, lines } = whole
  if lines.any(line => line.char_list().any(char => a.glyph(char) != b.glyph(char))) {
    return Sheets { first: Sheet { page: whole } }
  }

  char = most_changed(a, b)
  free = lines.find_where(line => line.size < area.cells) else lines.size
  if free < area.line_count {
    return Sheets { first: Sheet { page: whole, changed: ChangedCharacter { char, line: free } } }
  }

  last = lines.size - 1
  (rest, end) = cut_end(lines[last])
  shortened = Page { start, lines: lines[..last] + [rest] }
  pushed_off = Page { start: start + count_letters(shortened.lines), lines: [end] }
  Sheets {
    first: Sheet { page: shortened, changed: ChangedCharacter { char, line: last } },
    extra: Sheet { page: pushed_off, changed: ChangedCharacter { char } },
  }
}

// Returns the character in which two alphabets differ most. A fine change may miss all of the text
// that fits on the screen, so this one is shown beside it.
pub fn most_changed(a: Alphabet, b: Alphabet) -> Char {
  claim if a.glyphs != b.glyphs { a.glyph(result) != b.glyph(result) }

  var best = 0, most = -1
  for i in 0..characters.size {
    invariant if most < 0 {
      most == -1 and every j in 0..i { a.glyphs[j] == b.glyphs[j] }
    } else {
      a.glyphs[best] != b.glyphs[best]
    }

    change = a.glyphs[i].difference(b.glyphs[i])
    if a.glyphs[i] != b.glyphs[i] and change > most { (best, most) = (i, change) }
  }

  characters[best]
}
