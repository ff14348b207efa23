// Saves an alphabet as text grids.
import io
import ./alphabet { Alphabet }
import ./genome { Trait }
import ./glyph { baseline_row, cell_height, cell_width }
import ./skeleton { characters }

pub fn text(font: Alphabet) -> Text {
  var out = "cell: {cell_width} x {cell_height}\nbaseline: under row {baseline_row + 1}\n"
  for which in Trait.all { out.add("{which.name}: {font.genome.label(which)}\n") }
  for i, drawn in font.glyphs {
    out.add("\n{characters[i]}\n")
    for row in drawn.grid() { out.add("{row}\n") }
  }

  out
}

// Saves in the working folder under the first name that's free, and returns that name.
pub fn save(font: Alphabet) -> Text {
  contents = text(font)
  var number = 0
  loop {
    number += 1
    name = "alphabet-{number}.txt"
    io.save_new("./{name}", contents) catch io.Error { reason: :exists, .. } { continue }
    return name
  }
}
