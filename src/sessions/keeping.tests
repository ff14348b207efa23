// Keeping and releasing a character with k.
import random
import system { FakeDisk }
import /src/alphabet { Alphabet }
import /src/genome { Locks }
import /src/grids
import /src/helpers { close_pairs, grid_in, o_as_c_file, sits_on_baseline, two_bowl_file }
import /src/reader
import /src/skeleton { characters }
import /src/typeface
import ./player { Player, all_but_nine, escape, is_on_disk, keeping, paste, saved_text, up }
import ./reading { cell_at, grid_of, read_back, row_under, specimens }

with Fs, Disk, FileInfo, FileControl = FakeDisk.new()

// Checks the text that an alphabet would be saved as, and opens it again.
fn expect_sound(font: Alphabet, kept: Map<Char, List<Text>>) {
  file = grids.text(font)
  expect close_pairs(file) == [] and reader.parse(file) == font
  for char in characters { expect sits_on_baseline(char, grid_of(font, char)) }
  for char, rows in kept { expect font.kept.has(char) and grid_in(file, char) == rows }
}

test "k and a character keeps it and does nothing else, and it outlasts ten picks" {
  var player = Player.new()
  expect player.press("").lines()[23]
    == "a b pick  1-9 lock  k keep  h back  w wild  t text  space more  s save A  q quit"
  expect player.press("kgk1kqkb").contains("\nkept: bgq1\n") and not player.session.has_quit()
  expect player.state.breeder.history.size == 1 and player.state.breeder.locks == Locks {}

  _ = player.press("bbbbbbbbbbs")
  (first, font) = (Alphabet.grow(genome.plain), player.state.breeder.favorite)
  expect saved_text().lines()[11] == "kept: bgq1" and is_on_disk(font)
  for char in characters {
    expect font.glyph(char)
      == if char is 'b' | 'g' | 'q' | '1' {
        first.glyph(char)
      } else {
        typeface.draw(font.genome, char)
      }
  }
}

test "k's question ignores other keys, and Esc cancels it" {
  var player = Player.new()
  before = player.press("")
  question = player.press("k")
  expect question.contains("which character?") and player.press(" Gé\r{up}") == question
  expect player.press(escape) == before
}

test "a paste keeps nothing, and leaves k's question open" {
  var player = Player.new()
  question = player.press("k")
  expect player.press(paste("g")) == question
  expect player.press("m").contains("\nkept: m\n")
}

test "kept characters are listed from 24 rows up" {
  var player = Player.new(size: (80, 23))
  expect not player.press("kg").contains("kept:")
  player.session.resize((80, 24))
  expect player.press("").contains("\nkept: g\n")
}

test "the list of kept characters can cost A a line of text, and the page keeps its number" {
  var player = Player.new(size: (80, 39))
  for (keys, line_count, word) in [("  ", 2, "black "), ("k9", 1, "sphinx "), ("k9", 2, "black ")] {
    screen = player.press(keys)
    expect (row_under(screen, "─ B") - row_under(screen, "─ A") - 1) / 8 == line_count
    expect read_back(screen, "─ A", player.state.breeder.favorite).starts_with(word)
  }
}

test "35 characters can be kept, and then picks vary the last" {
  var player = Player.new()
  _ = player.press(keeping(all_but_nine))
  expect player.press("k9").contains("Keeping 9 would leave nothing to vary.")
  for key in "babbab".chars {
    screen = player.press("{key}")
    (a, b) = (player.state.breeder.favorite, player.state.breeder.challenger)
    expect screen.contains("\nkept: {all_but_nine}\n")
    expect characters.filter(char => a.glyph(char) != b.glyph(char)) == ['9']
    expect cell_at(screen, 70, row_under(screen, "─ A")) == grid_of(a, '9')
    expect cell_at(screen, 70, row_under(screen, "─ B")) == grid_of(b, '9')
  }

  expect player.state.breeder.history.size == 5 and Fs.files.is_empty()
  expect player.press("h").contains("\nkept: {all_but_nine}\n")
}

test "with a character kept, picks and going back still work on the smallest screens" {
  var player = Player.new(size: (20, 23))
  (a, b) = specimens(player.press("kgb"))
  expect a != b and player.state.breeder.history.size == 2
  player.session.resize((20, 16))
  preview = player.press("h")
  expect player.press("\r").contains("Went back")
  expect read_back(preview, "─ Generation 1", player.state.breeder.favorite) == "gl"
}

test "a release names the characters in its way, and a clash keeps a generation from coming back" {
  var player = Player.open(o_as_c_file([(7, 2), (7, 7), (13, 2)]))
  opened = player.press("")
  expect opened.contains("\nkept: co\n")
  expect player.press("ko")
    .contains("Not released: c and o need to be at least three pixels apart.")
  expect player.press("x") == opened
  expect player.press("kckox").contains("generation 3 ")
  expect player.state.breeder.favorite == Alphabet.grow(genome.plain)

  refusal = player.press("koh{up}")
  before = player.state.breeder
  expect refusal.contains("This generation can't come back") and not refusal.contains("█")
  expect player.press("\r") == refusal and player.state.breeder.history == before.history
  expect player.state.breeder.favorite == before.favorite
    and player.state.breeder.challenger == before.challenger
}

test "in a long session, kept characters hold still, and all that's shown is legible and opens again" {
  set_time_limit(120s)
  keys = "a b b b w h h 1 2 3 4 5 6 7 8 9 kc kc ko ko kg kh kn k9".words().list()
  seed = u64(each(0..6))
  file = if seed < 3 { o_as_c_file([(7, 2), (7, 7), (13, 2)]) } else { two_bowl_file() }
  var player = Player.open(file, seed), rng = random.new(seed)
  if seed % 3 == 0 { _ = player.press(keeping("abdefijklmpqrstuvwxyz012345678")) }
  for _ in 0..80 {
    key = keys[rng.below(keys.size)]
    was = player.state.breeder.favorite
    held = characters.filter(char => was.kept.has(char) and key != "k{char}")
    kept = Map.of(held, char => (char, grid_of(was, char)))

    _ = player.press(key)
    if key == "h" {
      _ = player.press("{up.repeat(rng.below(6))}\r")
      _ = player.press(escape)
    }

    (a, b) = (player.state.breeder.favorite, player.state.breeder.challenger)
    expect a.glyphs != b.glyphs and a.kept == b.kept
    for font in [a, b] { expect_sound(font, kept) }
  }

  _ = player.press("s")
  expect Player.open(saved_text()).state.breeder.favorite == player.state.breeder.favorite
}
