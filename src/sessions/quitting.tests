// When q asks first, and what each key does in its question.
import random
import system { FakeDisk }
import /src/alphabet { Alphabet }
import /src/genome
import /src/helpers { plain_file, two_bowl_file }
import /src/reader
import ./player { Player, escape, favorite_question, is_on_disk, picks_question, up }

with Fs, Disk, FileInfo, FileControl = FakeDisk.new()

// Works out from the disk whether an alphabet would be lost.
fn is_unsaved(font: Alphabet) -> Bool { font.genome != genome.plain and not is_on_disk(font) }

fn is_among(font: Alphabet, fonts: [Alphabet]) -> Bool {
  fonts.any(other => other.genome == font.genome and other.glyphs == font.glyphs)
}

// Tries q in a copy of the session. It should ask about A, or else about the picks, or else quit.
fn Player.expect_q_to_ask(self, about_favorite: Bool, about_picks: Bool) {
  var quitter = copy self
  screen = quitter.press("q")
  if about_favorite {
    expect screen.contains(favorite_question) and not quitter.session.has_quit()
  } else if about_picks {
    expect screen.contains(picks_question) and not quitter.session.has_quit()
  } else {
    expect quitter.session.has_quit()
  }
}

test "q asks first if the favorite isn't saved" {
  (keys, has_quit, files) = each(
    ("aq", true, 0),
    ("aaq", true, 0),
    ("bsq", true, 1),
    ("bq", false, 0),
    ("bsbq", false, 1),
    ("bqq", true, 0),
    ("bqs", true, 1),
  )
  var player = Player.new()
  _ = player.press(keys)
  expect player.session.has_quit() == has_quit and Fs.files.size == files
}

test "the opened alphabet is the starting one, so q quits at once" {
  var player = Player.open(each(plain_file(), two_bowl_file()))
  _ = player.press("q")
  expect player.session.has_quit()
}

test "an alphabet counts as saved by its settings and its pixels, and not by what's kept" {
  (keys, has_quit) = each(("kgq", true), ("bskgq", true), ("kgbsq", true), ("kgbskgq", false))
  var player = Player.new()
  expect player.press(keys).contains(favorite_question) != has_quit
  expect player.session.has_quit() == has_quit
}

test "q asks about picks that going back left behind, and there s does nothing" {
  var player = Player.new(seed: 7)
  _ = player.press("bbbb")
  player.go_back_to(1)
  before = player.press("x")  // Any key clears the notice.
  question = player.press("q")
  expect question.contains(picks_question) and not question.contains("save and quit")
  expect player.press("s") == question and not player.session.has_quit()
  expect player.press(escape) == before and player.state.breeder.history.size == 6
  expect player.press("qs") == question and not player.session.has_quit()
  _ = player.press("q")
  expect player.session.has_quit() and Fs.files.is_empty()
}

test "q asks about the picks since the last save, even if A is saved" {
  var player = Player.new(seed: 7)
  _ = player.press("bsbbb")
  player.go_back_to(2)
  expect is_on_disk(player.state.breeder.favorite)
  expect player.press("q").contains(picks_question) and not player.session.has_quit()
}

test "q asks about an unsaved A before other picks, and not at all straight after a save" {
  var player = Player.new(seed: 7)
  _ = player.press("bbbb")
  player.go_back_to(3)
  expect player.press("q").contains(favorite_question)
  _ = player.press(escape)
  _ = player.press(each("sq", "qs"))
  third = Alphabet.grow(player.state.breeder.history[2].font.genome)
  expect player.session.has_quit() and Fs.files.size == 1 and is_on_disk(third)
}

test "q quits at once if nothing has been picked with b since the last save" {
  (keys, generation) = each(("bsbs", 2), ("bbbsaa", 1))
  var player = Player.new(seed: 7)
  _ = player.press(keys)
  player.go_back_to(generation)
  _ = player.press("q")
  expect player.session.has_quit()
}

test "picking an unsaved A again, or going back to one, isn't a pick to ask about" {
  var player = Player.new(seed: 7)
  _ = player.press("bbs")
  player.go_back_to(2)
  _ = player.press("a")
  player.go_back_to(1)
  _ = player.press("q")
  expect player.session.has_quit()
}

test "an alphabet that's picked again counts, unless it's saved or the starting one" {
  // With only the bars free, b goes to and fro between the plain alphabet and one other.
  (keys, asks) = each(("bsbbb", false), ("bbs", false), ("bbsbb", true))
  var player = Player.new()
  _ = player.press("12345789{keys}")
  expect player.state.breeder.favorite.genome == genome.plain
  expect player.press("q").contains(picks_question) == asks
  expect player.session.has_quit() != asks
}

test "after a save that failed, q still asks about the picks before it" {
  Fs.free_bytes = 0
  var player = Player.new(seed: 7)
  expect player.press(each("bbs", "bbqs")).contains("Not saved")
  player.go_back_to(1)
  expect player.press("s").contains("Not saved")
  expect player.press("q").contains(picks_question) and not player.session.has_quit()
}

test "the question about picks takes no other key, and Esc returns to an open history" {
  var player = Player.new(seed: 7)
  _ = player.press("bbb")
  player.go_back_to(1)
  before = player.press("h{up}")
  question = player.press("q")
  expect question.contains(picks_question) and player.press("abswh3 {up}\r") == question
  expect player.press(escape) == before
  expect player.press(up).contains("─ Generation 2 ─")
}

test "q asks about a mixture that going back or releasing made, until the next save" {
  var player = Player.new()
  _ = player.press(each("bskmh\r", "bs3h\r", "kmbskm"))
  expect player.press("h\rq").contains(picks_question) and not player.session.has_quit()
  _ = player.press(escape)
  _ = player.press("sq")
  expect player.session.has_quit()
}

test "q doesn't ask about an earlier generation that going back or releasing only visited" {
  var player = Player.new()
  _ = player.press(each("bbsh\r", "bh\rkmh\rskm"))
  expect player.state.has_unsaved_favorite()
  _ = player.press("h\rq")
  expect player.session.has_quit()
}

test "in a long session, q asks exactly when A or a pick since the last save isn't on the disk" {
  set_time_limit(120s)
  seed = u64(each(0..8))
  var player = Player.new(seed), rng = random.new(seed), picks = List<Alphabet>()

  // With few traits free, the same alphabets keep coming up.
  _ = player.press(each("", "1234578"))
  for _ in 0..40 {
    generations = player.state.breeder.history.size
    match rng.below(6) {
      0 => _ = player.press("a")
      1 | 2 => {
        picks.push(player.state.breeder.challenger)
        _ = player.press("b")
      }
      3 => {
        Fs.free_bytes = if rng.below(2) == 0 { 0 } else { 1_000_000 }
        if player.press("s").contains("Saved A as") { picks.clear() }
      }
      else => if generations > 1 { player.go_back_to(1 + rng.below(min(generations - 1, 3))) }
    }

    player.expect_q_to_ask(
      about_favorite: is_unsaved(player.state.breeder.favorite),
      about_picks: picks.any(font => is_unsaved(font)),
    )
  }
}

test "in a long session of mixing, q asks exactly when a pick or a new mixture is in no file" {
  set_time_limit(120s)
  keys = ["b", "s", "km", "km", "3", "h\r", "h\r", "h{up}\r"]
  seed = u64(each(0..6))
  var player = Player.new(seed), rng = random.new(seed), made = List<Alphabet>()
  var favorites: List<Alphabet> = [Alphabet.grow(genome.plain)], safe = copy favorites
  for _ in 0..50 {
    key = keys[rng.below(keys.size)]
    _ = player.press(key)
    a = player.state.breeder.favorite
    if key == "b" or not is_among(a, favorites) { made.push(a) }
    favorites.push(a)
    if key == "s" {
      safe.push(reader.parse(Fs.files["alphabet-{Fs.files.size}.txt"]))
      made.clear()
    }

    player.expect_q_to_ask(
      about_favorite: not is_among(a, safe),
      about_picks: made.any(font => not is_among(font, safe)),
    )
  }
}
