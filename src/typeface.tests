import ./genome { Locks, Trait, plain }
import ./helpers { has_gap }

// Returns the rows of a character that have ink, with spaces between them.
fn picture(traits: Genome, char: Char) -> Text {
  drawn = draw(traits, char) else panic("{char} doesn't fit")
  drawn.grid().filter(row => row.contains("#")).join(" ")
}

test "the plain n" {
  expect picture(plain, 'n')
    == ".#####.... .#....#... .#....#... .#....#... .#....#... .#....#... .#....#..."
}

test "a low, square, bold n with feet" {
  traits = plain.changed(:height, 0).changed(:round, 0).changed(:weight, 1).changed(:serifs, 2)
  expect picture(traits, 'n') == "########.. .##...##.. .##...##.. .##...##.. .##...##.. ####.####."
}

test "a character that's too wide is condensed before it loses its serifs" {
  heavy = plain.changed(:weight, 1).changed(:serifs, 2)
  expect picture(heavy.changed(:width, 2), 'n') == picture(heavy, 'n')
  expect picture(heavy, 'm') == picture(heavy.changed(:serifs, 0), 'm')
}

test "every notch of every trait changes the plain alphabet" {
  which = each(Trait.all)
  drawings = List.filled_by(which.labels.size, setting => {
    skeleton.characters.map(char => picture(plain.changed(which, setting), char))
  })

  expect Set.of(drawings).size == which.labels.size
}

test "feet that would close an n are left off" {
  narrow = plain.changed(:weight, 1).changed(:width, 0)
  expect picture(narrow.changed(:serifs, 2), 'n') == picture(narrow.changed(:serifs, 1), 'n')
}

test "a slant doesn't tear a thin diagonal" {
  expect slanted(plain.changed(:slant, 1), [(0, 3), (1, 4)]) == [(0, 3), (1, 3), (2, 4)]
}

test "there's no room for an e with thick bars at the lowest height" {
  expect draw(plain.changed(:height, 0).changed(:bars, 1), 'e') is none
}

// This tries illegible traits too, since kept characters can put them on offer.
test "under any traits, a letter that stands on legs has a gap, and none is given up for that" {
  set_time_limit(120s)
  (char, count) = each(('h', 28_800), ('k', 29_952), ('m', 28_800), ('n', 28_800), ('x', 31_104))
  drawings = plain.variations(Locks {}).filter_map(traits => draw(traits, char))
  expect drawings.size == count
  expect drawings.count(drawn => not has_gap(drawn.grid())) == 0
}
