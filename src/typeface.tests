import ./genome { Trait, plain }

// Returns the rows of a character that have ink, with spaces between them.
fn picture(traits: Genome, char: Char) -> Text {
  drawn = draw(traits, char) else panic("{char} doesn't fit")
  drawn.grid().filter(row => row.contains("#")).join(" ")
}

test "the plain n" {
  expect picture(plain, 'n')
    == ".#####.... .#....#... .#....#... .#....#... .#....#... .#....#... .#....#..."
}

test "a low, square, bold n with feet" {
  traits = plain.changed(:height, 0).changed(:round, 0).changed(:weight, 1).changed(:serifs, 2)
  expect picture(traits, 'n') == "########.. .##...##.. .##...##.. .##...##.. .##...##.. ####.####."
}

test "a character that's too wide is condensed before it loses its serifs" {
  heavy = plain.changed(:weight, 1).changed(:serifs, 2)
  expect picture(heavy.changed(:width, 2), 'n') == picture(heavy, 'n')
  expect picture(heavy, 'm') == picture(heavy.changed(:serifs, 0), 'm')
}

test "every notch of every trait changes the plain alphabet" {
  which = each(Trait.all)
  drawings = List.filled_by(which.labels.size, setting => {
    skeleton.characters.map(char => picture(plain.changed(which, setting), char))
  })

  expect Set.of(drawings).size == which.labels.size
}
