// Reads the text that grids.stet saves, whose grids may have been edited since. It repairs nothing.
import ./alphabet { Alphabet }
import ./genome { Genome, Trait }
import ./glyph { Glyph, baseline_row, cell_height, cell_width, ink_width }
import ./kept { Kept }
import ./skeleton { characters }
import ./typeface

// Some editors put this at the start of a file, where she can't see it.
const byte_order_mark = "\u{feff}"

// The file isn't in the saved form. Lines count from 1.
pub data BadLine { number: Int, reason: Text }

// Fails with a BadLine, or with a Flaw if the grids aren't legible.
pub fn parse(contents: [u8]) -> Alphabet {
  var reader = Reader { rest: contents.strip_prefix(byte_order_mark) else contents }
  reader.require_line("cell: {cell_width} x {cell_height}")
  reader.require_line("baseline: under row {baseline_row + 1}")
  traits = reader.traits()
  listed = reader.kept_names()

  var glyphs = List<Glyph>()
  for char in characters { glyphs.push(reader.grid(char)) }
  while not reader.rest.is_empty() { reader.require_blank("nothing after the last grid") }

  restore(traits, listed, glyphs)
}

fn restore(traits: Genome, listed: [Char], glyphs: [Glyph]) -> Alphabet {
  proved require traits.is_on_scale() and glyphs.size == characters.size
  claim if succeeds { result.genome == traits and result.glyphs == glyphs }

  // A character is kept if it's listed, or if it differs from what the traits draw.
  claim if succeeds {
    every i, char in characters {
      (result.kept.glyphs[i] is not none)
        == (listed.has(char) or typeface.draw(traits, char) != glyphs[i])
    }
  }

  // Any alphabet comes back from its own traits, kept characters and grids.
  claim every font: Alphabet {
    if font.genome == traits and font.glyphs == glyphs and lists(listed, font.kept) {
      succeeds and result == font
    }
  }

  kept = Kept {
    glyphs: List.filled_by(characters.size, i => if listed.has(characters[i]) {
      some(glyphs[i])
    } else {
      none
    }),
  }

  Alphabet.grow(traits, kept.with_undrawn(traits, glyphs))
}

spec fn lists(listed: [Char], kept: Kept) -> Bool {
  every i, char in characters { listed.has(char) == (kept.glyphs[i] is not none) }
}

// `number` is that of the last line that it has read.
type Reader { rest: [u8], number: Int = 0 }

// `wanted` says what should come next, for the message if the file ends first.
fn Reader.line(edit self, wanted: Str) -> Text {
  @number += 1
  if @rest.is_empty() { fail @expected("{wanted}, but the file ends") }
  (line, rest) = @rest.cut('\n')
  @rest = rest else []
  (line.strip_suffix("\r") else line).utf8_lossy()
}

fn Reader.expected(self, wanted: Str) -> BadLine {
  BadLine { number: @number, reason: "expected {wanted}" }
}

fn Reader.require_line(edit self, text: Str) {
  wanted = "\"{text}\""
  if @line(wanted) != text { fail @expected(wanted) }
}

fn Reader.require_blank(edit self, wanted: Str) {
  if not @line(wanted).is_empty() { fail @expected(wanted) }
}

fn Reader.traits(edit self) -> Genome {
  claim if succeeds { result.is_on_scale() }

  var traits = genome.plain
  for which in Trait.all {
    wanted = "\"{which.name}: \" and one of {which.labels.join(", ")}"
    line = @line(wanted)
    setting =
      which.labels.find_where(label => line == "{which.name}: {label}") else fail @expected(wanted)
    traits = traits.changed(which, setting)
  }

  traits
}

// There's no such line if nothing is kept.
fn Reader.kept_names(edit self) -> List<Char> {
  if not @rest.starts_with("kept") { return [] }

  wanted = "\"kept: \" and lowercase letters or digits, each once and in the grids' order"
  line = @line(wanted)
  names = (line.strip_prefix("kept: ") else fail @expected(wanted)).char_list()
  if names.is_empty() or names != characters.filter(char => names.has(char)) {
    fail @expected(wanted)
  }

  names
}

fn Reader.grid(edit self, char: Char) -> Glyph {
  @require_blank("a blank line and then the grid of {char}")
  @require_line("{char}")

  var rows = [[false; ink_width]; cell_height]
  for row in 0..cell_height {
    wanted = "row {row + 1} of {char}, as {cell_width} pixels that are each # or ."
    line = @line(wanted)
    if line.size != cell_width or not line.bytes.all(pixel => pixel is '#' | '.') {
      fail @expected(wanted)
    }

    if line.ends_with("#") {
      fail BadLine { number: @number, reason: "{char} has ink in the last column" }
    }

    for column in 0..ink_width { rows[row][column] = line[column] == '#' }
  }

  Glyph { rows }
}
