// The room that the history's preview needs, and which part of the text it shows.
import random
import system { FakeDisk }
import /src/alphabet { Alphabet }
import /src/genome
import /src/sheets
import ./player { Player, escape, keeping, random_text, text_mixes, up }
import ./reading { read_back }

with Fs, Disk, FileInfo, FileControl = FakeDisk.new()

// Reads back the first generation's preview after these keys.
fn Player.preview_after(edit self, keys: Str, line_count: Int = 2) -> Text {
  read_back(@press(keys), "─ Generation 1", Alphabet.grow(genome.plain), line_count)
}

fn count_letters(page: Str) -> Int { page.char_list().count(char => not char.is_space()) }

// Pages A and B twice through the text from its start, and opens the history on each page. Places
// in the text are counted from what's on the screen.
fn Player.expect_previews_to_follow(edit self, text: Str, line_count: Int, preview_lines: Int) {
  var previews = List<Text>(), holder_of_letter = List<Int>(), browser = copy self
  while holder_of_letter.size < count_letters(text) {
    page = browser.preview_after(if previews.is_empty() { "h" } else { " " }, preview_lines)
    holder_of_letter.grow_by(count_letters(page), previews.size)
    previews.push(page)
  }

  a = @state.breeder.favorite
  var place = 0
  while place < 2 * holder_of_letter.size {
    screen = @press("")
    var picker = copy self
    _ = picker.press("a")

    holder = holder_of_letter[place % holder_of_letter.size]
    expect @preview_after("h", preview_lines) == previews[holder]
    expect @preview_after(" ", preview_lines) == previews[(holder + 1) % previews.size]

    var returner = copy self
    _ = returner.press("\r")
    expect returner.state.bookmark == picker.state.bookmark
    expect @press(escape) == screen

    place += count_letters(read_back(screen, "─ A", a, line_count))
    if screen.contains(" changed ") { place -= 1 }
    _ = @press(" ")
  }
}

test "with no room for the preview, it says so and ignores Enter until there is" {
  var player = Player.new(seed: 7)
  _ = player.press("bbh")
  before = player.state.breeder
  player.session.resize(each((80, 15), (19, 24), (80, 7), (80, 2)))
  screen = player.press("")
  expect screen.words().list().join(" ").contains("Enlarge the terminal to see this generation.")
  expect player.press("\r") == screen and player.state.mode.in_history()?.selected == 1
  expect player.state.breeder.history == before.history
  expect player.state.breeder.challenger == before.challenger

  player.session.resize((20, 16))
  preview = player.press("")
  expect player.press("\r").contains("Went back")
  expect player.state.breeder.favorite.genome == before.history[1].font.genome
  expect read_back(preview, "─ Generation 2", player.state.breeder.favorite) == "gl"
}

test "with no room for the preview, the arrows and Esc still work" {
  var player = Player.new(seed: 7)
  _ = player.press("bbh")
  player.session.resize(each((80, 15), (19, 24), (80, 7)))
  _ = player.press("\r{up}")
  expect player.state.mode.in_history()?.selected == 0
  _ = player.press(escape)
  expect player.state.mode is :choosing and player.state.breeder.history.size == 3
}

test "on a very short screen, the request to enlarge it takes the headings' row" {
  rows = each(7, 8)
  var player = Player.new(size: (80, rows))
  screen = player.press("h")
  expect screen.count("Enlarge") == 1 and screen.contains("esc cancel")
  expect screen.contains("1 height") == (rows == 8)
}

test "an Enter that's typed ahead goes by the room that the preview would have" {
  (size, generations) = each(((80, 15), 3), ((19, 24), 3), ((20, 16), 4))
  (before_resize, after_resize) = each(("bb", "h\r"), ("bbh", "\r"))
  var player = Player.new(seed: 7)
  _ = player.press(before_resize)
  player.session.resize(size)
  _ = player.press(after_resize)
  expect player.state.breeder.history.size == generations
}

test "at every size, Enter brings back the pixels that are on the screen, or does nothing" {
  set_time_limit(120s)
  var opened = Player.new(seed: 7)
  _ = opened.press("bbh")
  for columns in [0, 1, 10, 19, 20, 21, 80] {
    for rows in 0..=24 {
      var player = copy opened
      player.session.resize((columns, rows))
      screen = player.press("")
      _ = player.press("\r")
      if columns < 20 or rows < 16 {
        expect player.state.mode.in_history()?.selected == 1
          and player.state.breeder.history.size == 3
      } else {
        expect player.state.mode is :choosing and not screen.contains("Enlarge")
        first_line = if columns == 80 { "glyphs" } else { "gl" }
        expect read_back(screen, "─ Generation 2", player.state.breeder.favorite) == first_line
      }
    }
  }
}

test "a preview has no changed character, and so no extra page" {
  var player = Player.varying_nine("variable function sum")
  font = player.state.breeder.favorite
  for (keys, page) in [(" h", "variable\nfunction"), (" ", "sum"), (" ", "variable\nfunction")] {
    expect read_back(player.press(keys), "─ Generation 1", font, line_count: 2) == page
  }
}

test "the preview opens at A's and B's place in the sample, and its Space leaves them there" {
  var player = Player.new()
  expect player.preview_after("    h") == "sphinx\nof black"
  expect player.preview_after(" ") == "quartz\njudge my"
  screen = player.press(each(escape, "h", "\r"))
  expect read_back(screen, "─ A", player.state.breeder.favorite).starts_with("black  ")
  expect read_back(screen, "─ B", player.state.breeder.challenger).starts_with("black  ")
}

test "the preview opens at A's and B's place in her text" {
  var player = Player.new()
  _ = player.press("tminimum variable 1il\r")
  for page in ["minimum\nvariable", "1il", "minimum\nvariable"] {
    expect player.preview_after(" h") == page
    _ = player.press(escape)
  }
}

test "from an extra page, the preview opens at what was pushed there, and only Esc returns to it" {
  var player = Player.varying_nine("abcdefghijkl", (20, 50))
  player.expect_pages(["ab\nc9", "d9", "ef\ng9", "h9", "ij\nk9"], line_count: 2)
  expect player.preview_after("h", line_count: 5) == "kl"
  (key, page) = each((escape, "l9"), ("\r", "ij\nk9"))
  _ = player.press(key)
  player.expect_pages([page], line_count: 2)
}

test "the preview holds its place in another generation, and at another size" {
  var player = Player.new()
  expect player.preview_after("bb    h{up}") == "sphinx\nof black"
  player.session.resize((50, 16))
  expect player.preview_after("", line_count: 1) == "black"
}

test "with no room for A and B, the preview opens at the page that they'd show" {
  var player = Player.new()
  _ = player.press("    ")
  player.session.resize((80, each(2, 16, 22)))
  _ = player.press("h")
  player.session.resize((80, 16))
  expect player.preview_after("", line_count: 1) == "of black"
}

test "from every page of any text, the history opens at the same place and leaves A and B there" {
  set_time_limit(120s)
  (columns, rows, line_count, preview_lines) =
    each((30, 23, 1, 1), (80, 24, 1, 2), (45, 41, 2, 4), (20, 50, 2, 5), (39, 60, 3, 6))
  seed = u64(columns)
  var player = Player.new(seed, (columns, rows)), rng = random.new(seed)

  // Kept letters make for extra pages, and locks make the picks quick. The x clears the notice.
  _ = player.press("{keeping("abc")}124567x")
  player.expect_previews_to_follow(sheets.sample, line_count, preview_lines)
  for mix in text_mixes {
    text = random_text(mix, 20 + rng.below(20), edit rng)
    _ = player.press("t{text}\r")
    player.expect_previews_to_follow(text, line_count, preview_lines)
  }
}
