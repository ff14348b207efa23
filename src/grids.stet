// Saves an alphabet as text grids.
import io
import ./alphabet { Alphabet }
import ./genome { Trait }
import ./glyph { Glyph, baseline_row, cell_height, cell_width }
import ./skeleton { characters }

// A blank line, the character, and then its rows from the top.
spec fn section(char: Char, drawn: Glyph) -> [u8] {
  "\n{char}\n".bytes + range_list(0, 16).flat_map(row => drawn.grid_row(row) + "\n".bytes)
}

pub fn text(font: Alphabet) -> Text {
  claim result.bytes
    == header(font).bytes + range_list(0, 36).flat_map(i => section(characters[i], font.glyphs[i]))

  var out = header(font)
  spec start = out
  for i, drawn in font.glyphs {
    invariant out.bytes
      == start.bytes + range_list(0, i).flat_map(j => section(characters[j], font.glyphs[j]))

    out.add(section_text(characters[i], drawn))
  }

  out
}

fn header(font: Alphabet) -> Text {
  var out = "cell: {cell_width} x {cell_height}\nbaseline: under row {baseline_row + 1}\n"
  for which in Trait.all { out.add("{which.name}: {font.genome.label(which)}\n") }
  names = font.kept.names()
  if not names.is_empty() { out.add("kept: {names}\n") }
  out
}

fn section_text(char: Char, drawn: Glyph) -> Text {
  claim result.bytes == section(char, drawn)

  var out = "\n{char}\n"
  for done, line in drawn.grid() {
    invariant out.bytes
      == "\n{char}\n".bytes + range_list(0, done).flat_map(row => drawn.grid_row(row) + "\n".bytes)

    out.add("{line}\n")
  }

  out
}

// Saves in the working folder under the first name that's free, and returns that name.
pub fn save(font: Alphabet) -> Text {
  claim before io.save_new(_, written, _) { written == text(font).bytes }
  claim if succeeds { io.save_new returned _ }

  contents = text(font)
  var number = 0
  loop {
    number += 1
    name = "alphabet-{number}.txt"
    io.save_new("./{name}", contents) catch io.Error { reason: :exists, .. } { continue }
    return name
  }
}
