// Reads specimens back from the text of a screen, for the other tests in this folder.
import /src/alphabet { Alphabet }
import /src/skeleton { characters }

pub fn row_under(screen: Str, title: Str) -> Int {
  1 + (screen.lines().find_where(line => line.starts_with(title)) else panic("{title} is missing"))
}

// Reads the two specimens back from the screen, without their titles.
pub fn specimens(screen: Str) -> (Text, Text) {
  lines = screen.lines()
  a = lines.find_where(line => line.starts_with("─ A")) else panic("A isn't showing")
  b = lines.find_where(line => line.starts_with("─ B")) else panic("B isn't showing")
  (lines[a + 1..b].join("\n"), lines[b + 1..2 * b - a].join("\n"))
}

// Reads the cell with this top left corner back from the screen, as a grid of # and . pixels.
pub fn cell_at(screen: Str, left: Int, top: Int) -> List<Text> {
  screen.lines()[top..top + 8].flat_map(line => {
    blocks = (line + " ".repeat(left + 10)).char_list()
    ["▀█", "▄█"].map(inked => {
      blocks[left..left + 10]
        .map(block => if inked.contains("{block}") { "#" } else { "." })
        .join("")
    })
  })
}

pub fn grid_of(font: Alphabet, char: Char) -> List<Text> {
  if char == ' ' { return List.filled(16, ".".repeat(10)) }
  (font.glyph(char) else panic("{char} isn't in the alphabet")).grid()
}

// Reads a specimen's lines back from its pixels, with ? for a cell that isn't this alphabet's.
pub fn read_back(screen: Str, title: Str, font: Alphabet, line_count: Int = 1) -> Text {
  top = row_under(screen, title)
  cells = screen.lines()[top - 1].char_count() / 10
  names = Map.of(characters + [' '], char => (grid_of(font, char), char))
  var text = ""
  for line in 0..line_count {
    for i in 0..cells {
      text.push_char(names.get(cell_at(screen, 10 * i, top + 8 * line)) else '?')
    }

    text = "{text.trim_end()}\n"
  }

  text.trim_end()
}
