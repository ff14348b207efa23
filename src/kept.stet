// The characters that hold their pixels, whatever the traits would draw.
import ./glyph { Glyph }
import ./skeleton { characters }

// `glyphs` is in the order of `characters`, with none for each that the traits draw.
pub data Kept { glyphs: List<Glyph?> } where glyphs.size == characters.size

pub fn Kept.new() -> Kept { Kept { glyphs: List.filled(characters.size, none) } }

pub fn Kept.has(self, char: Char) -> Bool {
  characters.find(char) is some(index) and @glyphs[index] is not none
}

// Lists them in the order of `characters`, as in "gl0".
pub fn Kept.names(self) -> Text {
  characters.filter(char => @has(char)).map(char => "{char}").join("")
}

pub fn Kept.changed(self, index: Size, drawn: Glyph?) -> Kept {
  require index < characters.size

  var glyphs = copy @glyphs
  glyphs[index] = drawn
  Kept { glyphs }
}

pub fn Kept.is_everything(self) -> Bool { @glyphs.all(drawn => drawn is not none) }
