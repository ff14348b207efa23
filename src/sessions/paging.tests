// How A and B page through a text, and where the changed character goes.
import random
import system { FakeDisk }
import /src/alphabet { Alphabet }
import /src/app { App }
import /src/genome
import /src/helpers { plain_file }
import ./player { Player, keeping, random_text, saved_text, text_mixes }
import ./reading { read_back, specimens }

with Fs, Disk, FileInfo, FileControl = FakeDisk.new()

// Reads a specimen's letters and digits back, without the changed character, which is the one that
// A and B don't share.
fn Player.letters_shown(self, screen: Str, title: Str, font: Alphabet, line_count: Int) -> Text {
  (a, b) = (@state.breeder.favorite, @state.breeder.challenger)
  chars = read_back(screen, title, font, line_count).char_list().filter(char => not char.is_space())
  alike = chars.filter(char => a.glyph(char) == b.glyph(char))
  has_changed = screen.contains(" changed ")
  expect if has_changed { alike.size == chars.size - 1 } else { alike.size < chars.size }
  (if has_changed { alike } else { chars }).map(char => "{char}").join("")
}

test "Space turns the page, and leaves the alphabets alone" {
  var player = Player.new()
  first = specimens(player.press(""))
  expect specimens(player.press(" ")) != first
  expect player.state.breeder.challenger == App.new(1).breeder.challenger
}

test "her text gets the whole width of A, B and the preview" {
  var player = Player.new()
  _ = player.press("tvariable\r")
  expect not player.press("").contains("changed")
  player.expect_pages(["variable", "variable"])
  expect read_back(player.press("bh"), "─ Generation 1", Alphabet.grow(genome.plain)) == "variable"
}

test "her text starts at its first page, and wraps as the sample does" {
  var player = Player.new()
  _ = player.press("   ")
  _ = player.press("tminimum variable 1il\r")
  player.expect_pages(["minimum", "variable", "1il", "minimum"])
  _ = player.press("tminimum variable 1il\r")
  player.expect_pages(["minimum"])
  player.session.resize((120, 45))
  player.expect_pages(["minimum\nvariable 1il", "minimum\nvariable 1il"], line_count: 2)
}

test "the smallest screen pages through her text, and a save leaves the text out" {
  var player = Player.new(size: (20, 23))
  _ = player.press("tvariable\r")
  player.expect_pages(["va", "ri", "ab", "le", "va"])
  _ = player.press("s")
  expect saved_text() == plain_file()
}

test "only a page that A and B draw alike has the changed character" {
  var player = Player.varying_nine("minimum 12345 19")
  expect player.press("").count(" changed ─") == 2
  player.expect_pages(["minimum9"])
  expect not player.press("").contains("changed")
  player.expect_pages(["12345 19", "minimum9"])
}

test "the changed character takes a lower line's free cell before it moves any text" {
  (text, page) = each(("variable", "variable\n       9"), ("variable sum", "variable\nsum    9"))
  var player = Player.varying_nine(text, (80, 45))
  expect player.press("").count(" changed ↓") == 2
  player.expect_pages([page, page], line_count: 2)
}

test "the changed character pushes the end of a full page to an extra one" {
  var player = Player.varying_nine("variable int sums x")
  player.expect_pages(["variabl9", "e      9", "int    9", "sums   9", "x      9", "variabl9"])
  _ = player.press("tvariable function\r")
  player.session.resize((80, 45))
  player.expect_pages(["variable\nfunctio9", "n      9", "variable\nfunctio9"], line_count: 2)
  _ = player.press("tab19c\r")
  player.session.resize((20, 23))
  player.expect_pages(["a9", "b9", "19", "c9", "a9"])
}

test "a pick stays at the same part of her text, as extra pages come and go" {
  var player = Player.new(), was_cut = Set<Bool>()
  _ = player.press("tresource nonsense x\r")
  _ = player.press(" ")
  for _ in 0..40 {
    screen = player.press("a")
    expect read_back(screen, "─ A", player.state.breeder.favorite).starts_with("nonsens")
    was_cut.add(screen.contains("changed"))

    // If there's an extra page, the next pick is made there.
    if screen.contains("changed") { _ = player.press(" ") }
  }

  expect was_cut.size == 2
}

test "if an extra page goes away while she's on it, a keep that brings it back turns to it again" {
  var player = Player.varying_nine("variable")
  _ = player.press(" ")
  for (keys, page) in [("", "e      9"), ("ke", "variable"), ("ke", "e      9")] {
    screen = player.press(keys)
    expect read_back(screen, "─ A", player.state.breeder.favorite) == page
  }
}

test "with no room for A and B, Space passes over an extra page" {
  var player = Player.varying_nine("variable sum", (80, 22))
  _ = player.press(" ")
  player.session.resize((80, 24))
  player.expect_pages(["sum    9"])
}

test "with random texts, paging shows every letter in order, and A and B differ on every page" {
  set_time_limit(120s)
  (columns, rows, line_count) = each((20, 23, 1), (39, 41, 2), (80, 24, 1), (45, 60, 3))
  seed = u64(columns)
  var player = Player.new(seed, (columns, rows)), rng = random.new(seed)
  _ = player.press(keeping("abc"))
  for round in 0..24 {
    text = random_text(text_mixes[round % text_mixes.size], rng.below(40), edit rng)
    var screen = player.press("{if rng.below(2) == 0 { "a" } else { "b" }}t{text}\r"), shown = ""
    (a, b) = (player.state.breeder.favorite, player.state.breeder.challenger)
    twice = text.replace(" ", "").repeat(2)
    while shown.size < twice.size {
      page = player.letters_shown(screen, "─ A", a, line_count)
      expect not page.is_empty() and page == player.letters_shown(screen, "─ B", b, line_count)
      shown.add(page)
      screen = player.press(" ")
    }

    expect shown == twice
  }
}
