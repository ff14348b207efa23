// A Session runs the view with no terminal.
import crc
import random
import system { FakeDisk }
import ./grids
import ./helpers {
  close_pairs, grid_in, has_gap, kept_from, o_as_c_file, plain_file, two_bowl_file, with_grid,
}
import ./reader
import ./taste { Taste }
import ./typeface

with Fs, Disk, FileInfo, FileControl = FakeDisk.new()

type Player { state: App, session: ui.Session }

fn Player.new(seed: u64 = 1, size: (Int, Int) = (80, 24)) -> Player {
  Player { state: App.new(seed), session: ui.Session.new(size) }
}

fn Player.open(file: Str, seed: u64 = 1) -> Player {
  Player {
    state: App.of(Breeder.open(reader.parse(file), seed)),
    session: ui.Session.new((80, 24)),
  }
}

// Returns the text on the screen after these keys.
fn Player.press(edit self, keys: Str) -> Text {
  @session.send_keys(keys)
  @session.render((edit provider) => with ui.View = edit provider { show(edit @state) }).text()
}

// Reads the two specimens back from the screen, without their titles.
fn specimens(screen: Str) -> (Text, Text) {
  lines = screen.lines()
  a = lines.find_where(line => line.starts_with("─ A")) else panic("A isn't showing")
  b = lines.find_where(line => line.starts_with("─ B")) else panic("B isn't showing")
  (lines[a + 1..b].join("\n"), lines[b + 1..2 * b - a].join("\n"))
}

// Reads the cell with this top left corner back from the screen, as a grid of # and . pixels.
fn cell_at(screen: Str, left: Int, top: Int) -> List<Text> {
  screen.lines()[top..top + 8].flat_map(line => {
    blocks = (line + " ".repeat(left + 10)).char_list()
    ["▀█", "▄█"].map(inked => {
      blocks[left..left + 10]
        .map(block => if inked.contains("{block}") { "#" } else { "." })
        .join("")
    })
  })
}

fn grid_of(font: Alphabet, char: Char) -> List<Text> {
  if char == ' ' { return List.filled(16, ".".repeat(10)) }
  (font.glyph(char) else panic("{char} isn't in the alphabet")).grid()
}

fn row_under(screen: Str, title: Str) -> Int {
  1 + (screen.lines().find_where(line => line.starts_with(title)) else panic("{title} is missing"))
}

fn expect_sample(screen: Str, top: Int, font: Alphabet, lines: [Text]) {
  for row, line in lines {
    for i, char in line.char_list() {
      expect cell_at(screen, 10 * i, top + 8 * row) == grid_of(font, char)
    }
  }
}

test "each specimen reads back as its own alphabet's pixels, with the changed character whole" {
  (columns, rows, line_count) = each((20, 23, 1), (39, 24, 1), (80, 24, 1), (133, 41, 2))
  var player = Player.new(each(1, 7), (columns, rows))
  for key in "bbab a bw".char_list() {
    screen = player.press("{key}")
    (a, b) = (player.state.breeder.favorite, player.state.breeder.challenger)
    cells = columns / 10 - 1
    for (title, font) in [("─ A", a), ("─ B", b)] {
      top = row_under(screen, title)
      expect_sample(
        screen,
        top,
        font,
        specimen.page(specimen.sample, player.state.page, cells, line_count).lines,
      )
      expect cell_at(screen, 10 * cells, top) == grid_of(font, specimen.telltale(a, b))
    }
  }
}

test "a keeps the upper specimen, and b moves the lower one up" {
  var player = Player.new()
  _ = player.press("a")
  expect player.state.breeder.favorite.genome == genome.plain
  offered = player.state.breeder.challenger
  _ = player.press("b")
  expect player.state.breeder.favorite == offered
}

test "the screen names the traits, and shows how fine the changes are" {
  var player = Player.new()
  expect player.press("").contains("A    medium   soft    light    none     normal  thin")
  expect player.press("aaaa").contains("fine ●●●●●○○ wild")
  expect player.press("w").contains("fine ●●●●●●● wild")
}

test "Space turns the page, and leaves the alphabets alone" {
  var player = Player.new()
  first = specimens(player.press(""))
  expect specimens(player.press(" ")) != first
  expect player.state.breeder.challenger == App.new(1).breeder.challenger
}

test "even the finest changes are visible, on every page and on the smallest screen" {
  var player = Player.new(size: each((20, 24), (80, 23), (80, 24), (133, 41)))
  for _ in 0..24 {
    _ = player.press("a")
    for _ in 0..66 {
      (a, b) = specimens(player.press(" "))
      expect a != b
    }
  }
}

test "a screen of any size shows two different specimens, or else takes no pick" (
  columns: u8,
  rows: u8,
) {
  var player = Player.new(size: (Int(columns), Int(rows)))
  screen = player.press("b")
  if screen.contains("─ A") {
    (a, b) = specimens(screen)
    expect a != b
  } else {
    expect (columns < 20 or rows < 23) and player.state.breeder.favorite.genome == genome.plain
  }
}

test "a screen that's one column or row too small takes no pick" {
  var player = Player.new(size: each((19, 23), (20, 22)))
  expect player.press("aabb").contains("Enlarge")
  expect player.state.breeder.challenger == App.new(1).breeder.challenger
}

test "a digit locks its trait and unlocks it, and the notice lasts until the next key" {
  var player = Player.new()
  expect player.press("3").contains("Locked weight: light.")
  screen = player.press("b")
  expect screen.contains("3*weight") and not screen.contains("Locked")
  expect player.press("3").contains("3 weight")
}

test "each digit stars its own heading, and no other" {
  heading =
    each("1*height 2*round 3*weight 4*serifs 5*width 6*bars 7*reach 8*slant 9*forms".words().list())
  var player = Player.new()
  screen = player.press(heading[..1])
  expect screen.contains(heading) and screen.count("*") == 1
  expect not player.press(heading[..1]).contains("*")
}

test "it says why the last trait can't be locked" {
  var player = Player.new()
  screen = player.press("123456789")
  expect screen.contains("Locking forms would leave nothing to vary") and screen.contains("9 forms")
}

const up = "\x1b[A"
const end = "\x1b[F"
const escape = "\x1b"

test "the history opens at the parent, and Enter goes back to the selected ancestor" {
  var player = Player.new()
  expect player.press("bbh").contains("─ Generation 2 ─")
  expect player.press(up).contains("─ Generation 1 ─")
  expect player.press("\r").contains("Went back to generation 1.")
  expect player.state.breeder.favorite.genome == genome.plain
}

test "the history takes no picks, and Esc leaves it with nothing changed" {
  var player = Player.new()
  before = player.press(each("", "bb"))
  _ = player.press("hab{up}")
  expect player.press(escape) == before
}

test "the history says when a lock would change an ancestor" {
  var player = Player.new(seed: 4)
  expect player.press("b3h").contains("Generation 1, adjusted to your locks")
}

test "Enter brings back the pixels that the preview showed, and that generation's step" {
  (locks, index) = (each("", "23", "1678"), each(0..6))
  var player = Player.new(seed: 7)
  preview = player.press("bbbbbbaaaa{locks}h{up.repeat(5 - index)}")
  top = row_under(preview, "─ Generation {index + 1}")
  _ = player.press("\r")
  expect_sample(preview, top, player.state.breeder.favorite, ["glyphs", "1il 0o8"])
  expect player.state.breeder.taste.step() == 7 - index / 4
}

test "undoing a pick of B brings back the limit that she had settled to, or made wild" {
  (wild, limit) = each(("", 1), ("w", 7))
  var player = Player.new()
  _ = player.press("b{"a".repeat(12)}{wild}bh\r")
  now = player.state.breeder
  expect now.history.size == 4 and now.favorite.glyphs == now.history[1].font.glyphs
  expect now.taste.step() == limit
}

test "going back restores the limit's progress toward its next fall" {
  var player = Player.new()
  for (keys, limit) in [("baaa", 6), ("b", 5), ("h\r", 6), ("b", 5)] {
    _ = player.press(keys)
    expect player.state.breeder.taste.step() == limit
  }
}

test "Enter on the present generation leaves the limit alone" {
  var player = Player.new()
  _ = player.press("aaaah\r")
  expect player.state.breeder.history.size == 1 and player.state.breeder.taste.step() == 5
}

test "in a long session, going back restores her taste as it was when she left that generation" {
  set_time_limit(120s)
  keys = ["a", "a", "a", "b", "b", "w", "km", "3", "h", "h"]
  seed = u64(each(0..6))
  var player = Player.new(seed), rng = random.new(seed), on_leaving = List<Taste>()
  for _ in 0..50 {
    key = keys[rng.below(keys.size)]
    (before, generations) = (player.state.breeder.taste, player.state.breeder.history.size)
    _ = player.press(key)
    if key == "h" {
      steps_back = rng.below(min(generations, 4))
      index = generations - 1 - steps_back
      expect player.press("{end}{up.repeat(steps_back)}\r").contains("to generation {index + 1}.")
      expect player.state.breeder.taste == if steps_back == 0 { before } else { on_leaving[index] }
    }

    if player.state.breeder.history.size > generations { on_leaving.push(before) }
  }
}

test "with no room for the preview, it says so and ignores Enter until there is" {
  var player = Player.new(seed: 7)
  _ = player.press("bbh")
  before = player.state.breeder
  player.session.resize(each((80, 15), (19, 24), (80, 7), (80, 2)))
  screen = player.press("")
  expect screen.words().list().join(" ").contains("Enlarge the terminal to see this generation.")
  expect player.press("\r") == screen and player.state.browsing?.selected == 1
  expect player.state.breeder.history == before.history
  expect player.state.breeder.challenger == before.challenger

  player.session.resize((20, 16))
  preview = player.press("")
  expect player.press("\r").contains("Went back")
  expect player.state.breeder.favorite.genome == before.history[1].font.genome
  expect_sample(preview, row_under(preview, "─ Generation 2"), player.state.breeder.favorite, [
    "gl",
  ])
}

test "with no room for the preview, the arrows and Esc still work" {
  var player = Player.new(seed: 7)
  _ = player.press("bbh")
  player.session.resize(each((80, 15), (19, 24), (80, 7)))
  _ = player.press("\r{up}")
  expect player.state.browsing?.selected == 0
  _ = player.press(escape)
  expect player.state.browsing is none and player.state.breeder.history.size == 3
}

test "an Enter that's typed ahead goes by the room that the preview would have" {
  (size, generations) = each(((80, 15), 3), ((19, 24), 3), ((20, 16), 4))
  (before_resize, after_resize) = each(("bb", "h\r"), ("bbh", "\r"))
  var player = Player.new(seed: 7)
  _ = player.press(before_resize)
  player.session.resize(size)
  _ = player.press(after_resize)
  expect player.state.breeder.history.size == generations
}

test "at every size, Enter brings back the pixels that are on the screen, or does nothing" {
  set_time_limit(120s)
  var opened = Player.new(seed: 7)
  _ = opened.press("bbh")
  for columns in [0, 1, 10, 19, 20, 21, 80] {
    for rows in 0..=24 {
      var player = copy opened
      player.session.resize((columns, rows))
      screen = player.press("")
      _ = player.press("\r")
      if columns < 20 or rows < 16 {
        expect player.state.browsing?.selected == 1 and player.state.breeder.history.size == 3
      } else {
        expect player.state.browsing is none and not screen.contains("Enlarge")
        top = row_under(screen, "─ Generation 2")
        expect_sample(screen, top, player.state.breeder.favorite, ["gl"])
      }
    }
  }
}

test "s saves the favorite, and never over another file" {
  Fs.files["alphabet-2.txt"] = copy "mine".bytes
  var player = Player.new()
  expect player.press("s").contains("Saved A as alphabet-1.txt.")
  expect player.press("bs").contains("Saved A as alphabet-3.txt.")
  expect Fs.files["alphabet-1.txt"] == grids.text(Alphabet.grow(genome.plain)).bytes
  expect Fs.files["alphabet-2.txt"] == "mine"
  expect Fs.files["alphabet-3.txt"] == grids.text(player.state.breeder.favorite).bytes
}

fn saved_text() -> Text {
  Fs.files["alphabet-1.txt"].utf8() else panic("it isn't text")
}

fn Player.favorite_settings(self) -> Text {
  Trait.all.map(which => @state.breeder.favorite.genome.label(which)).join(" ")
}

test "every pair in a saved alphabet is at least three pixels apart" {
  (seed, keys) = each((152, "bs"), (23, "bs"), (99, "bbbs"))
  var player = Player.new(u64(seed))
  _ = player.press(keys)
  expect close_pairs(saved_text()) == []
}

test "the variation that a lock leaves keeps its characters apart" {
  var player = Player.new(seed: 152)
  _ = player.press("4bs")
  expect saved_text().contains("serifs: none\n")
  expect close_pairs(saved_text()) == []
}

// Reads back the word that begins the upper specimen, which takes six cells.
fn first_word(screen: Str) -> List<Text> {
  screen.lines()[2..2 + line_rows].map(line => {
    var start = ""
    for char in line.char_list().first_items(6 * cell_width) { start.push_char(char) }
    copy start.trim_end()
  })
}

test "an ancestor comes back with its locks, its characters apart, and as the preview showed" {
  var player = Player.new(seed: 7)
  preview = player.press("b23h")
  expect player.favorite_settings() == "medium square black feet normal thick medium leaning book"
  expect preview.contains("Generation 1, adjusted to your locks")
  previewed = player.state.revived(0) else panic("it can't come back")

  expect first_word(player.press("\rs")) == first_word(preview)
  expect saved_text() == grids.text(previewed)
  expect saved_text().contains("round: square\nweight: black\n")
  expect close_pairs(saved_text()) == []
}

// The closest pairs are h and n in the starting alphabet, and b and h in the black one.
test "an alphabet whose closest pair is exactly three pixels apart is saved with its pixels intact" {
  (keys, settings, checksum) = each(
    ("s", "medium soft light none normal thin medium upright book", 0xbeb852b0),
    ("bs", "medium soft black slab wide thin long upright book", 0x8ca7c2dc),
  )
  var player = Player.new(seed: 2)
  _ = player.press(keys)
  expect player.favorite_settings() == settings
  expect crc.crc32(0, saved_text()) == checksum and close_pairs(saved_text()) == []
}

test "a black k with slab serifs has its gap, and an older file's solid one opens as kept" {
  var player = Player.new(seed: 2)
  _ = player.press("bs")
  expect player.favorite_settings() == "medium soft black slab wide thin long upright book"
  expect has_gap(grid_in(saved_text(), 'k'))

  // The checksum is that of the file that older versions saved for these keys.
  var solid = grid_in(saved_text(), 'k')
  solid[12] = "#########."
  older = with_grid(saved_text(), 'k', solid)
  expect crc.crc32(0, older) == 0x9cecdf26

  var reopened = Player.open(older)
  screen = reopened.press("tkick\r")
  expect screen.contains("\nkept: k\n") and cell_at(screen, 0, row_under(screen, "─ A")) == solid

  // As with any edited grid, it can't be the last character that's free to vary.
  others = "book\nkept: abcdefghijlmnopqrstuvwxyz0123456789\n"
  expect Player.open(saved_text().replace("book\n", others)) succeeds
  expect Player.open(older.replace("book\n", others)) fails breeder.NothingToVary {}
}

test "q asks first if the favorite isn't saved" {
  (keys, has_quit, files) = each(
    ("aq", true, 0),
    ("aaq", true, 0),
    ("bsq", true, 1),
    ("bq", false, 0),
    ("bsbq", false, 1),
    ("bqq", true, 0),
    ("bqs", true, 1),
  )
  var player = Player.new()
  _ = player.press(keys)
  expect player.session.has_quit() == has_quit and Fs.files.size == files
}

test "a save that fails says so, and doesn't quit" {
  Fs.free_bytes = 0
  var player = Player.new()
  expect player.press(each("bs", "bqs")).contains("Not saved")
  expect not player.session.has_quit() and player.state.has_unsaved_work()
}

const favorite_question = "Your favorite isn't saved"
const picks_question = "Your latest picks aren't saved"

// Goes back by the history's own keys. Generations count from 1, as they do on the screen.
fn Player.go_back_to(edit self, generation: Int) {
  keys = "h{up.repeat(@state.breeder.history.size - 1 - generation)}\r"
  expect @press(keys).contains("Went back to generation {generation}.")
}

test "q asks about picks that going back left behind, and there s does nothing" {
  var player = Player.new(seed: 7)
  _ = player.press("bbbb")
  player.go_back_to(1)
  before = player.press("x")  // Any key clears the notice.
  question = player.press("q")
  expect question.contains(picks_question) and not question.contains("save and quit")
  expect player.press("s") == question and not player.session.has_quit()
  expect player.press(escape) == before and player.state.breeder.history.size == 6
  expect player.press("qs") == question and not player.session.has_quit()
  _ = player.press("q")
  expect player.session.has_quit() and Fs.files.is_empty()
}

test "q asks about the picks since the last save, even if A is saved" {
  var player = Player.new(seed: 7)
  _ = player.press("bsbbb")
  player.go_back_to(2)
  expect is_on_disk(player.state.breeder.favorite)
  expect player.press("q").contains(picks_question) and not player.session.has_quit()
}

test "q asks about an unsaved A before other picks, and not at all straight after a save" {
  var player = Player.new(seed: 7)
  _ = player.press("bbbb")
  player.go_back_to(3)
  expect player.press("q").contains(favorite_question)
  _ = player.press(escape)
  _ = player.press(each("sq", "qs"))
  third = Alphabet.grow(player.state.breeder.history[2].font.genome)
  expect player.session.has_quit() and Fs.files.size == 1 and is_on_disk(third)
}

test "q quits at once if nothing has been picked with b since the last save" {
  (keys, generation) = each(("bsbs", 2), ("bbbsaa", 1))
  var player = Player.new(seed: 7)
  _ = player.press(keys)
  player.go_back_to(generation)
  _ = player.press("q")
  expect player.session.has_quit()
}

test "keeping an unsaved A, or going back to one, isn't a pick to ask about" {
  var player = Player.new(seed: 7)
  _ = player.press("bbs")
  player.go_back_to(2)
  _ = player.press("a")
  player.go_back_to(1)
  _ = player.press("q")
  expect player.session.has_quit()
}

test "an alphabet that's picked again counts, unless it's saved or the starting one" {
  // With only the bars free, b goes to and fro between the plain alphabet and one other.
  (keys, asks) = each(("bsbbb", false), ("bbs", false), ("bbsbb", true))
  var player = Player.new()
  _ = player.press("12345789{keys}")
  expect player.state.breeder.favorite.genome == genome.plain
  expect player.press("q").contains(picks_question) == asks
  expect player.session.has_quit() != asks
}

test "after a save that failed, q still asks about the picks before it" {
  Fs.free_bytes = 0
  var player = Player.new(seed: 7)
  expect player.press(each("bbs", "bbqs")).contains("Not saved")
  player.go_back_to(1)
  expect player.press("s").contains("Not saved")
  expect player.press("q").contains(picks_question) and not player.session.has_quit()
}

test "the question about picks takes no other key, and Esc returns to an open history" {
  var player = Player.new(seed: 7)
  _ = player.press("bbb")
  player.go_back_to(1)
  before = player.press("h{up}")
  question = player.press("q")
  expect question.contains(picks_question) and player.press("abswh3 {up}\r") == question
  expect player.press(escape) == before
  expect player.press(up).contains("─ Generation 2 ─")
}

test "any keys leave two specimens that differ on the screen" (seed: u64, choices: [u8; 20]) {
  set_time_limit(120s)
  var player = Player.new(seed)
  _ = player.press("")
  for choice in choices {
    events = player.session.active_events()
    was_typing = player.state.draft is not none
    player.session.send_event(events[choice % events.size])

    // Enter isn't among those events, and without it t would take all the keys that are left.
    screen = player.press(if was_typing { "\r" } else { "" })
    if player.session.has_quit() { return }
    if player.state.browsing is none and not player.state.is_confirming_quit {
      (a, b) = specimens(screen)
      expect a != b
    }
  }
}

// Whether one of the files on the disk has exactly this alphabet.
fn is_on_disk(font: Alphabet) -> Bool {
  expected = grids.text(font)
  Fs.files.any((_, contents) => contents == expected.bytes)
}

test "in a long session, no key changes or loses what isn't its own" {
  set_time_limit(120s)
  keys = "a b b b w h h s q 1 2 3 4 5 6 7 8 9".words().list() + [" ", "\r", "\r", up, escape]
  seed = u64(each(0..12))
  var player = Player.new(seed), rng = random.new(seed)
  for _ in 0..150 {
    key = keys[rng.below(keys.size)]
    (before, files) = (copy player.state, copy Fs.files)
    _ = player.press(key)
    (was, now) = (before.breeder, player.state.breeder)

    for i, which in Trait.all {
      if key != "{i + 1}" { expect now.locks.has(which) == was.locks.has(which) }
      if was.locks.has(which) {
        expect now.favorite.genome.get(which) == was.favorite.genome.get(which)
      }
    }

    var earlier = copy was.history
    if now.history.size == earlier.size { earlier[earlier.size - 1].taste = now.taste }
    expect now.history.first_items(earlier.size) == earlier
    if key is not "b" | "\r" { expect now.favorite == was.favorite }
    if key is not "a" | "b" | "w" | "\r" { expect now.taste == was.taste }
    if key != "s" { expect Fs.files == files }
    if before.is_confirming_quit { expect now.challenger == was.challenger }
    if player.session.has_quit() {
      is_quitting_anyway = before.is_confirming_quit and key == "q"
      expect is_quitting_anyway or now.favorite.genome == genome.plain or is_on_disk(now.favorite)
      player.session = ui.Session.new((80, 24))  // Carry on, to try more keys.
    }
  }
}

// Works out from the disk whether an alphabet would be lost.
fn is_unsaved(font: Alphabet) -> Bool { font.genome != genome.plain and not is_on_disk(font) }

test "in a long session, q asks exactly when A or a pick since the last save isn't on the disk" {
  set_time_limit(120s)
  seed = u64(each(0..8))
  var player = Player.new(seed), rng = random.new(seed), picks = List<Alphabet>()

  // With few traits free, the same alphabets keep coming up.
  _ = player.press(each("", "1234578"))
  for _ in 0..40 {
    generations = player.state.breeder.history.size
    match rng.below(6) {
      0 => _ = player.press("a")
      1 | 2 => {
        picks.push(player.state.breeder.challenger)
        _ = player.press("b")
      }
      3 => {
        Fs.free_bytes = if rng.below(2) == 0 { 0 } else { 1_000_000 }
        if player.press("s").contains("Saved A as") { picks.clear() }
      }
      else => if generations > 1 { player.go_back_to(1 + rng.below(min(generations - 1, 3))) }
    }

    var quitter = copy player
    screen = quitter.press("q")
    if is_unsaved(player.state.breeder.favorite) {
      expect screen.contains(favorite_question) and not quitter.session.has_quit()
    } else if picks.any(font => is_unsaved(font)) {
      expect screen.contains(picks_question) and not quitter.session.has_quit()
    } else {
      expect quitter.session.has_quit()
    }
  }
}

// The keys that keep or release each of these characters.
fn keeping(names: Str) -> Text { names.char_list().map(char => "k{char}").join("") }

const all_but_nine = "abcdefghijklmnopqrstuvwxyz012345678"

test "k and a character keeps it and does nothing else, and it outlasts ten picks" {
  var player = Player.new()
  expect player.press("").lines()[23]
    == "a b pick  1-9 lock  k keep  h back  w wild  t text  space more  s save A  q quit"
  expect player.press("kgk1kqkb").contains("\nkept: bgq1\n") and not player.session.has_quit()
  expect player.state.breeder.history.size == 1 and player.state.breeder.locks == Locks {}

  _ = player.press("bbbbbbbbbbs")
  (first, font) = (Alphabet.grow(genome.plain), player.state.breeder.favorite)
  expect saved_text().lines()[11] == "kept: bgq1" and is_on_disk(font)
  for char in characters {
    expect font.glyph(char)
      == if char is 'b' | 'g' | 'q' | '1' {
        first.glyph(char)
      } else {
        typeface.draw(font.genome, char)
      }
  }
}

test "k's question ignores other keys, and Esc cancels it" {
  var player = Player.new()
  before = player.press("")
  question = player.press("k")
  expect question.contains("which character?") and player.press(" Gé\r{up}") == question
  expect player.press(escape) == before
}

test "the history takes no k" {
  var player = Player.new()
  before = player.press("bh")
  expect player.press("kg") == before
}

test "35 characters can be kept, and then picks vary the last" {
  var player = Player.new()
  _ = player.press(keeping(all_but_nine))
  expect player.press("k9").contains("Keeping 9 would leave nothing to vary.")
  for key in "babbab".chars {
    screen = player.press("{key}")
    (a, b) = (player.state.breeder.favorite, player.state.breeder.challenger)
    expect screen.contains("\nkept: {all_but_nine}\n")
    expect characters.filter(char => a.glyph(char) != b.glyph(char)) == ['9']
    expect cell_at(screen, 70, row_under(screen, "─ A")) == grid_of(a, '9')
    expect cell_at(screen, 70, row_under(screen, "─ B")) == grid_of(b, '9')
  }

  expect player.state.breeder.history.size == 5 and Fs.files.is_empty()
  expect player.press("h").contains("\nkept: {all_but_nine}\n")
}

test "with a character kept, picks and going back still work on the smallest screens" {
  var player = Player.new(size: (20, 23))
  (a, b) = specimens(player.press("kgb"))
  expect a != b and player.state.breeder.history.size == 2
  player.session.resize((20, 16))
  preview = player.press("h")
  expect player.press("\r").contains("Went back")
  expect_sample(preview, row_under(preview, "─ Generation 1"), player.state.breeder.favorite, [
    "gl",
  ])
}

test "a kept bold m comes back with generation 1, which is then unsaved until it's released" {
  var player = Player.new(seed: 14)
  _ = player.press("b")
  (first, bold) = (Alphabet.grow(genome.plain), player.state.breeder.favorite)
  expect bold.genome.label(:weight) == "bold"
  mixed = Alphabet.grow(genome.plain, kept_from(bold, "m"))
  _ = player.press("kmh")
  for page in 1..10 {
    preview = player.press(" ")
    top = row_under(preview, "─ Generation 1, adjusted to your kept characters")
    expect_sample(preview, top, mixed, specimen.page(specimen.sample, page, 8, 2).lines)
  }

  expect player.press("\rq").contains(favorite_question) and player.state.breeder.favorite == mixed
  _ = player.press(escape)
  _ = player.press("kms")
  expect saved_text() == grids.text(first)
}

test "an alphabet counts as saved by its settings and its pixels, and not by what's kept" {
  (keys, has_quit) = each(("kgq", true), ("bskgq", true), ("kgbsq", true), ("kgbskgq", false))
  var player = Player.new()
  expect player.press(keys).contains(favorite_question) != has_quit
  expect player.session.has_quit() == has_quit
}

test "q asks about a mixture that going back or releasing made, until the next save" {
  var player = Player.new()
  _ = player.press(each("bskmh\r", "bs3h\r", "kmbskm"))
  expect player.press("h\rq").contains(picks_question) and not player.session.has_quit()
  _ = player.press(escape)
  _ = player.press("sq")
  expect player.session.has_quit()
}

test "q doesn't ask about an earlier generation that going back or releasing only visited" {
  var player = Player.new()
  _ = player.press(each("bbsh\r", "bh\rkmh\rskm"))
  expect player.state.has_unsaved_favorite()
  _ = player.press("h\rq")
  expect player.session.has_quit()
}

fn is_among(font: Alphabet, fonts: [Alphabet]) -> Bool {
  fonts.any(other => other.genome == font.genome and other.glyphs == font.glyphs)
}

test "in a long session of mixing, q asks exactly when a pick or a new mixture is in no file" {
  set_time_limit(120s)
  keys = ["b", "s", "km", "km", "3", "h\r", "h\r", "h{up}\r"]
  seed = u64(each(0..6))
  var player = Player.new(seed), rng = random.new(seed), made = List<Alphabet>()
  var favorites: List<Alphabet> = [Alphabet.grow(genome.plain)], safe = copy favorites
  for _ in 0..50 {
    key = keys[rng.below(keys.size)]
    _ = player.press(key)
    a = player.state.breeder.favorite
    if key == "b" or not is_among(a, favorites) { made.push(a) }
    favorites.push(a)
    if key == "s" {
      safe.push(reader.parse(Fs.files["alphabet-{Fs.files.size}.txt"]))
      made.clear()
    }

    var quitter = copy player
    screen = quitter.press("q")
    if not is_among(a, safe) {
      expect screen.contains(favorite_question) and not quitter.session.has_quit()
    } else if made.any(font => not is_among(font, safe)) {
      expect screen.contains(picks_question) and not quitter.session.has_quit()
    } else {
      expect quitter.session.has_quit()
    }
  }
}

test "an opened file is generation 1, with a limit of 3 notches that falls as usual" {
  var player = Player.open(plain_file().replace("\n", each("\n", "\r\n")))
  screen = player.press("")
  expect screen.contains("generation 1   changes: fine ●●●○○○○ wild")
  expect not screen.contains("kept") and not screen.contains("*")
  expect player.state.breeder.challenger.genome.distance(genome.plain) == 3
  expect player.press("a").contains("fine ●●●○○○○") and player.press("a").contains("fine ●●○○○○○")
  expect player.press("w").contains("fine ●●●●●●●")
}

test "the opened alphabet is the starting one, so q quits at once" {
  var player = Player.open(each(plain_file(), two_bowl_file()))
  _ = player.press("q")
  expect player.session.has_quit()
}

test "a hand-drawn g shows in both specimens, and comes back kept after it's released" {
  mine = grid_in(two_bowl_file(), 'g')
  var player = Player.open(two_bowl_file())
  opened = player.press("")
  released = player.press("kgx")
  expect released.contains("generation 2 ") and not released.contains("kept")
  expect cell_at(released, 0, row_under(released, "─ A")) == grid_in(plain_file(), 'g')
  expect player.press("q").contains(favorite_question)
  _ = player.press(escape)
  player.go_back_to(1)
  returned = player.press("x")
  expect returned.contains("generation 3 ")
  for screen in [opened, returned] {
    expect screen.contains("\nkept: g\n")
    for title in ["─ A", "─ B"] { expect cell_at(screen, 0, row_under(screen, title)) == mine }
  }
}

test "a release names the characters in its way, and a clash keeps a generation from coming back" {
  var player = Player.open(o_as_c_file([(7, 2), (7, 7), (13, 2)]))
  opened = player.press("")
  expect opened.contains("\nkept: co\n")
  expect player.press("ko")
    .contains("Not released: c and o need to be at least three pixels apart.")
  expect player.press("x") == opened
  expect player.press("kckox").contains("generation 3 ")
  expect player.state.breeder.favorite == Alphabet.grow(genome.plain)

  refusal = player.press("koh{up}")
  before = player.state.breeder
  expect refusal.contains("This generation can't come back") and not refusal.contains("█")
  expect player.press("\r") == refusal and player.state.breeder.history == before.history
  expect player.state.breeder.favorite == before.favorite
    and player.state.breeder.challenger == before.challenger
}

// Checks the text that an alphabet would be saved as, and opens it again.
fn expect_sound(font: Alphabet, kept: Map<Char, List<Text>>) {
  file = grids.text(font)
  expect close_pairs(file) == [] and reader.parse(file) == font
  for char in characters {
    rows = grid_of(font, char)
    expect rows[12].contains("#")
      and rows[13..].join("").contains("#") == "gjpqy".contains("{char}")
  }

  for char, rows in kept { expect font.kept.has(char) and grid_in(file, char) == rows }
}

test "in a long session, kept characters hold still, and all that's shown is legible and opens again" {
  set_time_limit(120s)
  keys = "a b b b w h h 1 2 3 4 5 6 7 8 9 kc kc ko ko kg kh kn k9".words().list()
  seed = u64(each(0..6))
  file = if seed < 3 { o_as_c_file([(7, 2), (7, 7), (13, 2)]) } else { two_bowl_file() }
  var player = Player.open(file, seed), rng = random.new(seed)
  if seed % 3 == 0 { _ = player.press(keeping("abdefijklmpqrstuvwxyz012345678")) }
  for _ in 0..80 {
    key = keys[rng.below(keys.size)]
    was = player.state.breeder.favorite
    held = characters.filter(char => was.kept.has(char) and key != "k{char}")
    kept = Map.of(held, char => (char, grid_of(was, char)))

    _ = player.press(key)
    if key == "h" {
      _ = player.press("{up.repeat(rng.below(6))}\r")
      _ = player.press(escape)
    }

    (a, b) = (player.state.breeder.favorite, player.state.breeder.challenger)
    expect a.glyphs != b.glyphs and a.kept == b.kept
    for font in [a, b] { expect_sound(font, kept) }
  }

  _ = player.press("s")
  expect Player.open(saved_text()).state.breeder.favorite == player.state.breeder.favorite
}

// Reads a specimen's lines back from its pixels, with ? for a cell that isn't this alphabet's.
fn read_back(screen: Str, title: Str, font: Alphabet, line_count: Int = 1) -> Text {
  top = row_under(screen, title)
  cells = screen.lines()[top - 1].char_count() / 10
  names = Map.of(characters + [' '], char => (grid_of(font, char), char))
  var text = ""
  for line in 0..line_count {
    for i in 0..cells {
      text.push_char(names.get(cell_at(screen, 10 * i, top + 8 * line)) else '?')
    }

    text = "{text.trim_end()}\n"
  }

  text.trim_end()
}

// Expects A and B to show each of these in turn, and presses Space after each.
fn Player.expect_pages(edit self, pages: [Text], line_count: Int = 1) {
  for page in pages {
    screen = @press("")
    expect read_back(screen, "─ A", @state.breeder.favorite, line_count) == page
    expect read_back(screen, "─ B", @state.breeder.challenger, line_count) == page
    _ = @press(" ")
  }
}

test "her text gets the whole width of A, B and the preview" {
  var player = Player.new()
  _ = player.press("tvariable\r")
  expect not player.press("").contains("changed")
  player.expect_pages(["variable", "variable"])
  expect read_back(player.press("bh"), "─ Generation 1", Alphabet.grow(genome.plain)) == "variable"
}

test "her text starts at its first page, and wraps as the sample does" {
  var player = Player.new()
  _ = player.press("   ")
  _ = player.press("tminimum variable 1il\r")
  player.expect_pages(["minimum", "variable", "1il", "minimum"])
  _ = player.press("tminimum variable 1il\r")
  player.expect_pages(["minimum"])
  player.session.resize((120, 45))
  player.expect_pages(["minimum\nvariable 1il", "minimum\nvariable 1il"], line_count: 2)
}

// A and B can only differ in their 9.
fn Player.varying_nine(text: Str, size: (Int, Int) = (80, 24)) -> Player {
  var player = Player.new(size: size)
  _ = player.press(keeping(all_but_nine))
  _ = player.press("t{text}\r")
  player
}

test "only a page that A and B draw alike has the changed character" {
  var player = Player.varying_nine("minimum 12345 19")
  expect player.press("").count(" changed ─") == 2
  player.expect_pages(["minimum9"])
  expect not player.press("").contains("changed")
  player.expect_pages(["12345 19", "minimum9"])
}

test "the changed character takes a lower line's free cell before it moves any text" {
  (text, page) = each(("variable", "variable\n       9"), ("variable sum", "variable\nsum    9"))
  var player = Player.varying_nine(text, (80, 45))
  expect player.press("").count(" changed ↓") == 2
  player.expect_pages([page, page], line_count: 2)
}

test "the changed character pushes the end of a full page to an extra one" {
  var player = Player.varying_nine("variable int sums x")
  player.expect_pages(["variabl9", "e      9", "int    9", "sums   9", "x      9", "variabl9"])
  _ = player.press("tvariable function\r")
  player.session.resize((80, 45))
  player.expect_pages(["variable\nfunctio9", "n      9", "variable\nfunctio9"], line_count: 2)
  _ = player.press("tab19c\r")
  player.session.resize((20, 23))
  player.expect_pages(["a9", "b9", "19", "c9", "a9"])
}

test "a pick stays at the same part of her text, as extra pages come and go" {
  var player = Player.new(), was_cut = Set<Bool>()
  _ = player.press("tresource nonsense x\r")
  _ = player.press(" ")
  for _ in 0..40 {
    screen = player.press("a")
    expect read_back(screen, "─ A", player.state.breeder.favorite).starts_with("nonsens")
    was_cut.add(screen.contains("changed"))

    // If there's an extra page, the next pick is made there.
    if screen.contains("changed") { _ = player.press(" ") }
  }

  expect was_cut.size == 2
}

test "a preview has no changed character, and so no extra page" {
  var player = Player.varying_nine("variable function sum")
  font = player.state.breeder.favorite
  for (keys, page) in [(" h", "variable\nfunction"), (" ", "sum"), (" ", "variable\nfunction")] {
    expect read_back(player.press(keys), "─ Generation 1", font, line_count: 2) == page
  }
}

// Reads back the first generation's preview after these keys.
fn Player.preview_after(edit self, keys: Str, line_count: Int = 2) -> Text {
  read_back(@press(keys), "─ Generation 1", Alphabet.grow(genome.plain), line_count)
}

test "the preview opens at A's and B's place in the sample, and its Space leaves them there" {
  var player = Player.new()
  expect player.preview_after("    h") == "sphinx\nof black"
  expect player.preview_after(" ") == "quartz\njudge my"
  screen = player.press(each(escape, "h", "\r"))
  expect read_back(screen, "─ A", player.state.breeder.favorite).starts_with("black  ")
  expect read_back(screen, "─ B", player.state.breeder.challenger).starts_with("black  ")
}

test "the preview opens at A's and B's place in her text" {
  var player = Player.new()
  _ = player.press("tminimum variable 1il\r")
  for page in ["minimum\nvariable", "1il", "minimum\nvariable"] {
    expect player.preview_after(" h") == page
    _ = player.press(escape)
  }
}

test "from an extra page, the preview opens at what was pushed there, and only Esc returns to it" {
  var player = Player.varying_nine("abcdefghijkl", (20, 50))
  player.expect_pages(["ab\nc9", "d9", "ef\ng9", "h9", "ij\nk9"], line_count: 2)
  expect player.preview_after("h", line_count: 5) == "kl"
  (key, page) = each((escape, "l9"), ("\r", "ij\nk9"))
  _ = player.press(key)
  player.expect_pages([page], line_count: 2)
}

test "the preview holds its place in another generation, and at another size" {
  var player = Player.new()
  expect player.preview_after("bb    h{up}") == "sphinx\nof black"
  player.session.resize((50, 16))
  expect player.preview_after("", line_count: 1) == "black"
}

test "with no room for A and B, the preview opens at the page that they'd show" {
  var player = Player.new()
  _ = player.press("    ")
  player.session.resize((80, each(2, 16, 22)))
  _ = player.press("h")
  player.session.resize((80, 16))
  expect player.preview_after("", line_count: 1) == "of black"
}

const backspace = "\x7f"

test "keys that are typed into the text don't do their usual jobs" {
  var player = Player.new()
  screen = player.press("tbash 19 quick kwt\r")
  expect screen.contains("generation 1   changes: fine ●●●●●●● wild")
  expect not screen.contains("kept") and not screen.contains("*")
  expect not player.session.has_quit() and Fs.files.is_empty()
  player.expect_pages(["bash 19", "quick", "kwt", "bash 19"])
  _ = player.press("q")
  expect player.session.has_quit()
}

test "the top line shows what's typed, Backspace removes the last, and spare spaces are dropped" {
  rub_out = each(backspace, "\x08")
  var player = Player.new()
  expect player.press("t{rub_out}  Min_i   maxx").starts_with("Your text:   ini   maxx ")
  expect player.press(rub_out).starts_with("Your text:   ini   max ")
  _ = player.press("\r")
  player.expect_pages(["ini max", "ini max"])
}

test "t's question ignores other keys" {
  var player = Player.new()
  question = player.press("tsum")
  key = each("B", "é", "\t", up, "\x1b[3~", "\x1bq", "\x11", "\x15", "\x1a")
  expect player.press(key) == question and not player.session.has_quit()
}

test "a paste is typed into the text, and its line ends don't set it" {
  var player = Player.new()
  expect player.press("t\x1b[200~max_Size\rq\x1b[201~").starts_with("Your text: maxizeq ")
}

test "the text stops at 40 characters" {
  var player = Player.new()
  expect player.press("t{all_but_nine}9abcdef").lines()[0].trim_end()
    == "Your text: {all_but_nine}9abcd  Enter sets it, Esc cancels"
  _ = player.press("\r")
  player.expect_pages(["abcdefgh", "ijklmnop", "qrstuvwx", "yz012345", "6789abcd", "abcdefgh"])
}

test "a narrow top line scrolls to the end of what's typed" {
  var player = Player.new(size: (20, 23))
  expect player.press("t{all_but_nine}").lines()[0].trim_end() == "qrstuvwxyz012345678"
}

test "Esc leaves the text alone, and a blank one brings back the sample" {
  var player = Player.new()
  (start, question) = (player.press(""), player.press("t").lines()[0])
  mine = player.press("variable\r")
  expect player.press("t").lines()[0] == question
  _ = player.press("sum")
  expect player.press(escape) == mine
  player.expect_pages(["variable"])
  expect player.press(each("t  \r", "t\r")) == start
}

test "the smallest screen pages through her text, and a save leaves the text out" {
  var player = Player.new(size: (20, 23))
  _ = player.press("tvariable\r")
  player.expect_pages(["va", "ri", "ab", "le", "va"])
  _ = player.press("s")
  expect saved_text() == plain_file()
}

test "t asks for no text in the history, or in k's or q's question" {
  var player = Player.new()
  expect not player.press(each("bht", "kt", "bqt")).contains("Your text")
  expect player.state.draft is none
}

test "no key that's typed into the text changes anything but the text" {
  var player = Player.new(seed: 7)
  _ = player.press(each("", "b3kga"))
  before = copy player.state
  for byte in 0..128 {
    if byte is 3 | 13 | 27 { continue }  // Ctrl-C, Enter and Esc end the question.

    // The key comes first, with Alt, and then beyond the 40th character.
    key = Char(u8(byte))
    for keys in ["t{key}", "{escape}{key}", "{"x".repeat(40)}{key}", "\r"] {
      _ = player.press(keys)
    }

    expect player.state.draft is none and player.state.text is not none
    (was, now) = (before.breeder, player.state.breeder)
    expect now.favorite == was.favorite and now.challenger == was.challenger
    expect now.locks == was.locks and now.taste == was.taste
    expect now.history == was.history and player.state.browsing is none
    expect player.state.has_unsaved_work() == before.has_unsaved_work()
    expect not player.session.has_quit() and Fs.files.is_empty()
  }
}

// Reads a specimen's letters and digits back, without the changed character, which is the one that
// A and B don't share.
fn Player.letters_shown(self, screen: Str, title: Str, font: Alphabet, line_count: Int) -> Text {
  (a, b) = (@state.breeder.favorite, @state.breeder.challenger)
  chars = read_back(screen, title, font, line_count).char_list().filter(char => not char.is_space())
  alike = chars.filter(char => a.glyph(char) == b.glyph(char))
  has_telltale = screen.contains(" changed ")
  expect if has_telltale { alike.size == chars.size - 1 } else { alike.size < chars.size }
  (if has_telltale { alike } else { chars }).map(char => "{char}").join("")
}

test "with random texts, paging shows every letter in order, and A and B differ on every page" {
  set_time_limit(120s)
  (columns, rows, line_count) = each((20, 23, 1), (39, 41, 2), (80, 24, 1), (45, 60, 3))
  seed = u64(columns)
  var player = Player.new(seed, (columns, rows)), rng = random.new(seed)
  _ = player.press(keeping("abc"))
  for round in 0..24 {
    // Kept letters make for pages that A and B draw alike.
    keys = ["abc", "abc ", "abcabcabc  n1", "{all_but_nine}9     "][round % 4].char_list()
    var text = "a"
    for _ in 0..rng.below(40) { text.push_char(keys[rng.below(keys.size)]) }

    var screen = player.press("{if rng.below(2) == 0 { "a" } else { "b" }}t{text}\r"), shown = ""
    (a, b) = (player.state.breeder.favorite, player.state.breeder.challenger)
    twice = text.replace(" ", "").repeat(2)
    while shown.size < twice.size {
      page = player.letters_shown(screen, "─ A", a, line_count)
      expect not page.is_empty() and page == player.letters_shown(screen, "─ B", b, line_count)
      shown.add(page)
      screen = player.press(" ")
    }

    expect shown == twice
  }
}

fn count_letters(page: Str) -> Int { page.char_list().count(char => not char.is_space()) }

// Pages A and B twice through the text from its start, and opens the history on each page. Places
// in the text are counted from what's on the screen.
fn Player.expect_previews_to_follow(edit self, text: Str, line_count: Int, preview_lines: Int) {
  var previews = List<Text>(), holder_of_letter = List<Int>(), browser = copy self
  while holder_of_letter.size < count_letters(text) {
    page = browser.preview_after(if previews.is_empty() { "h" } else { " " }, preview_lines)
    holder_of_letter.grow_by(count_letters(page), previews.size)
    previews.push(page)
  }

  a = @state.breeder.favorite
  var place = 0
  while place < 2 * holder_of_letter.size {
    screen = @press("")
    var picker = copy self
    _ = picker.press("a")

    holder = holder_of_letter[place % holder_of_letter.size]
    expect @preview_after("h", preview_lines) == previews[holder]
    expect @preview_after(" ", preview_lines) == previews[(holder + 1) % previews.size]

    var returner = copy self
    _ = returner.press("\r")
    expect returner.state.page == picker.state.page
    expect returner.state.is_on_overflow == picker.state.is_on_overflow
    expect @press(escape) == screen

    place += count_letters(read_back(screen, "─ A", a, line_count))
    if screen.contains(" changed ") { place -= 1 }
    _ = @press(" ")
  }
}

test "from every page of any text, the history opens at the same place and leaves A and B there" {
  set_time_limit(120s)
  (columns, rows, line_count, preview_lines) =
    each((30, 23, 1, 1), (80, 24, 1, 2), (45, 41, 2, 4), (20, 50, 2, 5), (39, 60, 3, 6))
  seed = u64(columns)
  var player = Player.new(seed, (columns, rows)), rng = random.new(seed)

  // Kept letters make for extra pages, and locks make the picks quick. The x clears the notice.
  _ = player.press("{keeping("abc")}124567x")
  player.expect_previews_to_follow(specimen.sample, line_count, preview_lines)
  for names in ["abc", "abc ", "abcabcabc  n1", "{all_but_nine}9     "] {
    keys = names.char_list()
    var text = "a"
    for _ in 0..20 + rng.below(20) { text.push_char(keys[rng.below(keys.size)]) }
    _ = player.press("t{text}\r")
    player.expect_previews_to_follow(text, line_count, preview_lines)
  }
}
