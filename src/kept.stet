// The characters that hold their pixels, whatever the traits would draw.
import ./genome { Genome }
import ./glyph { Glyph }
import ./skeleton { characters, is_listed_once }
import ./typeface

// `glyphs` is in the order of `characters`, with none for each that the traits draw.
pub data Kept { glyphs: List<Glyph?> } where glyphs.size == characters.size

pub fn Kept.new() -> Kept { Kept { glyphs: List.filled(characters.size, none) } }

pub fn Kept.has(self, char: Char) -> Bool {
  claim every i in 0..characters.size {
    if characters[i] == char { result == (@glyphs[i] is not none) }
  }

  characters.find(char) is some(index) and @glyphs[index] is not none
}

// Lists them in the order of `characters`, as in "gl0".
pub fn Kept.names(self) -> Text {
  characters.filter(char => @has(char)).map(char => "{char}").join("")
}

pub fn Kept.changed(self, index: Size, drawn: Glyph?) -> Kept {
  require index < characters.size

  var glyphs = copy @glyphs
  glyphs[index] = drawn
  Kept { glyphs }
}

pub fn Kept.is_empty(self) -> Bool { @glyphs.all(drawn => drawn is none) }
pub fn Kept.is_most(self) -> Bool { @glyphs.count(drawn => drawn is not none) > @glyphs.size / 2 }
pub fn Kept.is_everything(self) -> Bool { @glyphs.all(drawn => drawn is not none) }

// Each kept character has the pixels that it has among these glyphs.
pub spec fn Kept.agrees_with(self, glyphs: [Glyph]) -> Bool {
  glyphs.size == characters.size
    and every i in 0..characters.size { @glyphs[i] is none or @glyphs[i] == glyphs[i] }
}

// Also keeps each of these glyphs that the traits don't draw. A character that's already kept wins.
pub fn Kept.with_undrawn(self, genome: Genome, glyphs: [Glyph]) -> Kept {
  require glyphs.size == characters.size
  claim every i in 0..characters.size {
    if @glyphs[i] is none and typeface.draw(genome, characters[i]) != glyphs[i] {
      result.glyphs[i] == glyphs[i]
    } else {
      result.glyphs[i] == @glyphs[i]
    }
  }

  var found = copy @glyphs
  for i, char in characters {
    if @glyphs[i] is none and typeface.draw(genome, char) != glyphs[i] { found[i] = glyphs[i] }
  }

  Kept { glyphs: found }
}
