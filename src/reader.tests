import random
import ./grids
import ./helpers {
  close_pairs, grid_in, o_as_c_file, plain_file, sits_on_baseline, two_bowl_file, with_grid,
  with_ink,
}

fn with_line(number: Int, text: Str) -> Text {
  file = plain_file()
  var lines = file.lines()
  lines[number - 1] = text
  lines.join("\n")
}

// Moves a grid to the right, or to the left if `columns` is negative. Ink may fall off the edge.
fn moved(rows: [Text], columns: Int) -> List<Text> {
  margin = ".".repeat(10)
  rows.map(row => copy "{margin}{row}{margin}"[10 - columns..20 - columns])
}

test "the plain file opens with either kind of line end, and any number of them at its end" {
  file = (plain_file().trim_end() + each("", "\n", "\n\n\n")).replace("\n", each("\n", "\r\n"))
  expect parse(file) == Alphabet.grow(genome.plain)
}

test "a character that's listed or edited is kept just where it is, whatever its bowls" {
  edited = with_grid(two_bowl_file(), 'x', moved(grid_in(plain_file(), 'x'), 2))
  font = parse(edited.replace("book\n", "book\nkept: a0\n"))
  expect grids.text(font) == edited.replace("book\n", "book\nkept: agx0\n")
}

test "two characters need three pixels between them, however far one is moved" {
  expect parse(o_as_c_file([(7, 2), (7, 7), (13, 2)])).kept.names() == "co"
  expect parse(o_as_c_file([(7, 2), (7, 7)])) fails :too_alike('c', 'o')
  o = grid_in(plain_file(), 'o')
  expect parse(
    with_grid(with_grid(plain_file(), 'o', moved(o, -1)), 'c', moved(o, 2))
  ) fails :too_alike('c', 'o')
}

test "a character that sinks, floats or has lost its tail is refused" {
  expect parse(with_ink(plain_file(), 'l', [(14, 4)])) fails :off_baseline('l')
  var o = grid_in(plain_file(), 'o'), p = grid_in(plain_file(), 'p')
  o[12] = ".........."
  for row in 13..16 { p[row] = ".........." }
  expect parse(with_grid(plain_file(), 'o', o)) fails :off_baseline('o')
  expect parse(with_grid(plain_file(), 'p', p)) fails :off_baseline('p')
}

fn bad_line(file: [u8]) -> Int? {
  _ = parse(file) catch BadLine(bad) { return bad.number }
  none
}

test "a line that isn't in the saved form is named" {
  (number, text) = each(
    (1, "cell: 9 x 16"),
    (2, "baseline: under row 12"),
    (3, "round: soft"),
    (5, "weight: heavy"),
    (5, "weight: light "),
    (12, "kept: "),
    (12, "kept:g"),
    (12, "kept: G"),
    (12, "kept: gg"),
    (12, "kept: 0g"),
    (13, "b"),
    (20, "........."),
    (20, "..........."),
    (20, "....x....."),
    (20, "....é...."),
    (26, "..#####..#"),
    (29, ""),
    (30, ".........."),
  )
  expect bad_line(with_line(number, text)) == number
}

test "a file that ends early, goes on or isn't text is refused" {
  file = plain_file()
  expect bad_line("") == 1 and bad_line([0xff, 0xfe]) == 1
  expect bad_line(file.cut_text("\n9\n").0) == 642
  expect bad_line("{file}\nmore\n") == 661
}

// What the file would be saved as, or why it's refused.
fn outcome(file: Str) -> Text {
  grids.text(parse(file)) catch e {
    match e {
      BadLine(bad) => "line {bad.number}: {bad.reason}"
      alphabet.Flaw(flaw) => flaw.message()
    }
  }
}

test "what an editor adds unseen changes neither what opens nor why it's refused" {
  (mark, line_end) = (each("", "\u{feff}"), each("\n", "\r\n"))
  var rng = random.new(1)
  for _ in 0..40 {
    inked =
      with_ink(plain_file(), characters[rng.below(36)], [(1 + rng.below(16), 1 + rng.below(10))])
    for file in [inked, with_line(1 + rng.below(30), "?")] {
      expect outcome("{mark}{file.replace("\n", line_end)}") == outcome(file)
    }
  }
}

test "a byte-order mark is refused anywhere but at the very start" {
  number = each(2..=30)
  expect bad_line(with_line(number, "\u{feff}{plain_file().lines()[number - 1]}")) == number
}

test "edited grids open exactly if they keep the rules, and then save and open unchanged" {
  set_time_limit(120s)
  var rng = random.new(1), file = plain_file(), opened = 0
  for _ in 0..600 {
    // One character becomes a near copy of another, somewhere else in its cell.
    (from, to) = (characters[rng.below(36)], characters[rng.below(36)])
    copied = with_grid(file, to, moved(grid_in(file, from), rng.below(9) - 4))
    edited =
      with_ink(copied, to, List.filled_by(rng.below(5), _ => (1 + rng.below(14), 1 + rng.below(9))))

    rows = grid_in(edited, to)
    is_legal = rows.all(row => row.ends_with("."))
      and sits_on_baseline(to, rows)
      and close_pairs(edited).is_empty()
    if not is_legal {
      expect parse(edited) fails _
      continue
    }

    font = parse(edited)
    saved = grids.text(font)
    expect saved.cut_text("\n\n").1 == edited.cut_text("\n\n").1 and parse(saved) == font
    file = edited
    opened += 1
  }

  expect 100 < opened < 500
}
