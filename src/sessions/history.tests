// The history's keys, and what going back restores.
import random
import system { FakeDisk }
import /src/alphabet { Alphabet }
import /src/genome
import /src/grids
import /src/helpers { close_pairs, kept_from }
import /src/pages { TextArea }
import /src/sheets
import /src/taste { Taste }
import ./player { Player, end, escape, favorite_question, saved_text, up }
import ./reading { read_back }

with Fs, Disk, FileInfo, FileControl = FakeDisk.new()

test "the history opens at the parent, and Enter goes back to the selected ancestor" {
  var player = Player.new()
  expect player.press("bbh").contains("─ Generation 2 ─")
  expect player.press(up).contains("─ Generation 1 ─")
  expect player.press("\r").contains("Went back to generation 1.")
  expect player.state.breeder.favorite.genome == genome.plain
}

test "the history takes no picks, and Esc leaves it with nothing changed" {
  var player = Player.new()
  before = player.press(each("", "bb"))
  _ = player.press("hab{up}")
  expect player.press(escape) == before
}

test "the history takes no k" {
  var player = Player.new()
  before = player.press("bh")
  expect player.press("kg") == before
}

test "the history takes no w or s" {
  var player = Player.new()
  before = player.press("baaaa")
  expect before.contains("fine ●●●●●○○ wild")
  _ = player.press("hws")
  expect player.press(escape) == before and Fs.files.is_empty()
}

test "the history says when a lock would change an ancestor" {
  var player = Player.new(seed: 4)
  expect player.press("b3h").contains("Generation 1, adjusted to your locks")
}

test "a lock can be set and undone inside the history" {
  var player = Player.new()
  expect player.press("bh3").contains("─ Generation 1, adjusted to your locks ─")
  var unlocker = copy player
  expect unlocker.press("3").contains("─ Generation 1 ─")
  _ = player.press("\r")
  expect player.state.breeder.history.size == 3
  expect player.favorite_settings() == "medium soft bold none normal thin medium upright book"
}

test "if a lock and a kept character are both in the way, the title names the lock" {
  var player = Player.new()
  screen = player.press("bkm3h")
  expect screen.contains("─ Generation 1, adjusted to your locks ─")
  expect screen.lines()[22] == "kept: m"
}

test "Enter brings back the pixels that the preview showed, and that generation's limit" {
  (locks, index) = (each("", "23", "1678"), each(0..6))
  var player = Player.new(seed: 7)
  preview = player.press("bbbbbbaaaa{locks}h{up.repeat(5 - index)}")
  _ = player.press("\r")
  font = player.state.breeder.favorite
  expect read_back(preview, "─ Generation {index + 1}", font, line_count: 2) == "glyphs\n1il 0o8"
  expect player.state.breeder.taste.limit() == 7 - index / 4
}

test "an ancestor comes back with its locks, its characters apart, and as the preview showed" {
  var player = Player.new(seed: 7)
  preview = player.press("b23h")
  expect player.favorite_settings() == "medium square black feet normal thick medium leaning book"
  expect preview.contains("Generation 1, adjusted to your locks")
  previewed = player.state.revived(0) else panic("it can't come back")

  expect read_back(preview, "─ Generation 1", previewed) == "glyphs"
  expect read_back(player.press("\rs"), "─ A", previewed).starts_with("glyphs ")
  expect saved_text() == grids.text(previewed)
  expect saved_text().contains("round: square\nweight: black\n")
  expect close_pairs(saved_text()) == []
}

test "a kept bold m comes back with generation 1, which is then unsaved until it's released" {
  var player = Player.new(seed: 14)
  _ = player.press("b")
  (first, bold) = (Alphabet.grow(genome.plain), player.state.breeder.favorite)
  expect bold.genome.label(:weight) == "bold"
  mixed = Alphabet.grow(genome.plain, kept_from(bold, "m"))
  _ = player.press("kmh")
  title = "─ Generation 1, adjusted to your kept characters"
  for page in 1..10 {
    lines = pages.page(sheets.sample, page, TextArea { cells: 8, line_count: 2 }).lines
    expect read_back(player.press(" "), title, mixed, line_count: 2) == lines.join("\n")
  }

  expect player.press("\rq").contains(favorite_question) and player.state.breeder.favorite == mixed
  _ = player.press(escape)
  _ = player.press("kms")
  expect saved_text() == grids.text(first)
}

test "undoing a pick of B brings back the limit that she had settled to, or made wild" {
  (wild, limit) = each(("", 1), ("w", 7))
  var player = Player.new()
  _ = player.press("b{"a".repeat(12)}{wild}bh\r")
  now = player.state.breeder
  expect now.history.size == 4 and now.favorite.glyphs == now.history[1].font.glyphs
  expect now.taste.limit() == limit
}

test "going back restores the limit's progress toward its next fall" {
  var player = Player.new()
  for (keys, limit) in [("baaa", 6), ("b", 5), ("h\r", 6), ("b", 5)] {
    _ = player.press(keys)
    expect player.state.breeder.taste.limit() == limit
  }
}

test "Enter on the present generation leaves the limit alone" {
  var player = Player.new()
  _ = player.press("aaaah\r")
  expect player.state.breeder.history.size == 1 and player.state.breeder.taste.limit() == 5
}

test "in a long session, going back restores her taste as it was when she left that generation" {
  set_time_limit(120s)
  keys = ["a", "a", "a", "b", "b", "w", "km", "3", "h", "h"]
  seed = u64(each(0..6))
  var player = Player.new(seed), rng = random.new(seed), on_leaving = List<Taste>()
  for _ in 0..50 {
    key = keys[rng.below(keys.size)]
    (before, generations) = (player.state.breeder.taste, player.state.breeder.history.size)
    _ = player.press(key)
    if key == "h" {
      steps_back = rng.below(min(generations, 4))
      index = generations - 1 - steps_back
      expect player.press("{end}{up.repeat(steps_back)}\r").contains("to generation {index + 1}.")
      expect player.state.breeder.taste == if steps_back == 0 { before } else { on_leaving[index] }
    }

    if player.state.breeder.history.size > generations { on_leaving.push(before) }
  }
}
