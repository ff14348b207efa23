import crc
import ./genome { Locks, Trait, plain }
import ./grids as saved
import ./helpers { close_pairs, index_of, kept_from, sits_on_baseline }
import ./seen { Seen }

fn inspect_with(char: Char, replacement: Glyph) {
  var glyphs = Alphabet.grow(plain).glyphs
  glyphs[index_of(char)] = replacement
  inspect(glyphs)
}

fn plain_glyph(char: Char) -> Glyph { typeface.draw(plain, char) else panic("it doesn't fit") }

// Grows all 31,104 combinations of traits with nothing kept, and visits those that are legible.
fn for_each_offered(visit: fn(Alphabet)) {
  for traits in plain.variations(Locks {}) {
    grown = Alphabet.grow(traits) catch _ { continue }
    visit(grown)
  }
}

test "the plain alphabet has every letter and digit, and nothing else" {
  grown = Alphabet.grow(plain)
  expect grown.glyphs.size == 36 and grown.glyph('q') == plain_glyph('q')
  expect grown.glyph(each(' ', 'A')) is none
}

test "twins are refused, even if they aren't look-alikes" {
  expect inspect_with('x', plain_glyph('m')) fails :too_alike('m', 'x')
}

test "look-alikes need three pixels between them" {
  var one = plain_glyph('l')
  one.rows[0][0] = true
  one.rows[0][1] = true
  expect inspect_with('1', one) fails :too_alike('l', '1')
  one.rows[0][2] = true
  expect inspect_with('1', one) succeeds
}

test "any two characters need three pixels between them, even if one is off to the side" {
  shift = each(-1..=2)  // That's as far as l can move within its cell.
  var near = plain_glyph('l')
  for row in 0..cell_height {
    for column in 0..glyph.ink_width {
      near.rows[row][column] = plain_glyph('l').has_ink(column - shift, row)
    }
  }

  char = each("abcdefhikmnorstuvwxz0123456789".char_list())
  near.rows[0][3] = true
  near.rows[0][4] = true
  expect inspect_with(char, near) fails :too_alike(_, _)
  near.rows[0][5] = true
  expect inspect_with(char, near) succeeds
}

test "a character that floats, sinks or has lost its tail is refused" {
  var floating = plain_glyph('n'), sinking = plain_glyph('n')
  floating.rows[12] = [false; 9]
  sinking.rows[13][1] = true
  expect inspect_with('n', each(floating, sinking)) fails :off_baseline('n')
  expect inspect_with('p', plain_glyph('z')) fails :off_baseline('p')
}

test "kept characters have their own pixels, and the traits draw the rest" {
  (light, bold) = (Alphabet.grow(plain), Alphabet.grow(plain.changed(:weight, 1)))
  mixed = Alphabet.grow(plain, kept_from(bold, "m0"))
  for char in characters {
    expect mixed.glyph(char) == if char is 'm' | '0' { bold.glyph(char) } else { light.glyph(char) }
  }
}

test "an alphabet is judged with its kept characters in place" {
  (short, cramped) = (plain.changed(:reach, 0), plain.changed(:height, 0).changed(:bars, 1))
  expect Alphabet.grow(short) fails :too_alike('h', 'n')
  expect Alphabet.grow(short, kept_from(Alphabet.grow(plain), "h")) succeeds
  expect Alphabet.grow(cramped) fails :cramped(_)
  expect Alphabet.grow(cramped, kept_from(Alphabet.grow(plain), "aesz")) succeeds
  expect Alphabet.grow(plain, Kept.new().changed(index_of('c'), plain_glyph('o'))) fails :too_alike(
    'c',
    'o',
  )
}

test "every alphabet that can be offered keeps the rules, and every setting is in plenty of them" {
  set_time_limit(300s)
  var offered = List<Genome>()
  for_each_offered(grown => {
    offered.push(grown.genome)
    grids = grown.glyphs.map(drawn => drawn.grid())
    expect Set.of(grids).size == 36
    for i, grid in grids {
      expect grid.size == 16 and grid.all(row => row.size == 10 and row.ends_with("."))
      expect sits_on_baseline(characters[i], grid)
    }
  })

  expect offered.size > 12_000
  for which in Trait.all {
    for setting in 0..which.labels.size {
      count = offered.count(traits => traits.get(which) == setting)

      // Square is the rarest, since its heavy bowls often bring b too close to h.
      if which.labels[setting] == "square" { expect count == 1_062 } else { expect count > 1_062 }
    }
  }
}

test "all that are offered keep any two characters apart, and none of those is lost or redrawn" {
  set_time_limit(300s)
  var count = 0, checksum = u32(0)
  for_each_offered(grown => {
    text = saved.text(grown)
    expect close_pairs(text) == []
    count += 1
    checksum = crc.crc32(checksum, text)
  })

  // These should only change when the drawings or the rules are meant to.
  expect count == 14_317 and checksum == 0x4f3210f5
}

test "an alphabet counts as seen under exactly the genomes that draw its pixels" {
  set_time_limit(300s)
  var by_pixels = Map<List<Glyph>, List<Alphabet>>()
  for_each_offered(grown => { by_pixels.get_or_insert(grown.glyphs, []).push(grown) })

  expect by_pixels.size == 12_650
  var seen = Seen.new(), picks = 0
  for _, alike in by_pixels {
    for font in alike { expect seen.last_pick(font) == 0 }
    seen.record_pick(alike[0], alike[0])
    picks += 1
    for font in alike { expect seen.last_pick(font) == picks }
  }
}

test "italic comes in light and bold, and bold italic in every setting of the other traits" {
  set_time_limit(300s)
  italic = plain.changed(:slant, 2)
    .variations(Locks {}.changed(:slant, true))
    .filter_map(traits => Alphabet.grow(traits).genome catch _ { none })
  expect Set.of(italic.map(traits => traits.label(:weight))) == Set.of(["light", "bold"])

  bold_italic = italic.filter(traits => traits.label(:weight) == "bold")
  expect bold_italic.size == 2_052
  for which in Trait.all {
    if which is :weight | :slant { continue }
    expect Set.of(bold_italic.map(traits => traits.label(which))) == Set.of(which.labels)
  }
}

test "in every bold italic alphabet, m and w stay upright and the other 34 characters slant" {
  set_time_limit(300s)
  locks = Locks {}.changed(:weight, true).changed(:slant, true)
  for traits in plain.changed(:weight, 1).changed(:slant, 2).variations(locks) {
    font = Alphabet.grow(traits) catch _ { continue }
    upright = traits.changed(:slant, 0)
    expect characters.filter(char => font.glyph(char) == typeface.draw(upright, char)) == ['m', 'w']
  }
}
