// Plays a session with no terminal, for the other tests in this folder.
import random
import system { FakeDisk }
import extra/term_ui as ui
import /src/alphabet { Alphabet }
import /src/app { App }
import /src/breeder { Breeder }
import /src/genome { Trait }
import /src/grids
import /src/reader
import /src/view
import ./reading { read_back }

with Fs, Disk, FileInfo, FileControl = FakeDisk.new()

pub const up = "\x1b[A"
pub const end = "\x1b[F"
pub const escape = "\x1b"
pub const backspace = "\x7f"

// What a terminal sends when this is pasted.
pub fn paste(text: Str) -> Text { "\x1b[200~{text}\x1b[201~" }

pub const favorite_question = "Your favorite isn't saved"
pub const picks_question = "Your latest picks aren't saved"

pub const all_but_nine = "abcdefghijklmnopqrstuvwxyz012345678"

// The keys that keep or release each of these characters.
pub fn keeping(names: Str) -> Text { names.char_list().map(char => "k{char}").join("") }

// What random texts are made of. With a, b and c kept, A and B draw many of their pages alike.
pub const text_mixes: List<Text> = ["abc", "abc ", "abcabcabc  n1", "{all_but_nine}9     "]

// An a, so that it's never blank, and then `count` characters from the mix.
pub fn random_text(mix: Str, count: Int, edit rng: random.Rng) -> Text {
  chars = mix.char_list()
  var text = "a"
  for _ in 0..count { text.push_char(chars[rng.below(chars.size)]) }
  text
}

pub data Player { state: App, session: ui.Session }

pub fn Player.new(seed: u64 = 1, size: (Int, Int) = (80, 24)) -> Player {
  Player { state: App.new(seed), session: ui.Session.new(size) }
}

pub fn Player.open(file: Str, seed: u64 = 1) -> Player {
  Player {
    state: App.of(Breeder.open(reader.parse(file), seed)),
    session: ui.Session.new((80, 24)),
  }
}

// A and B can only differ in their 9.
pub fn Player.varying_nine(text: Str, size: (Int, Int) = (80, 24)) -> Player {
  var player = Player.new(size: size)
  _ = player.press(keeping(all_but_nine))
  _ = player.press("t{text}\r")
  player
}

// Returns the text on the screen after these keys.
pub fn Player.press(edit self, keys: Str) -> Text {
  @session.send_keys(keys)
  @session.render((edit provider) => with ui.View = edit provider { view.show(edit @state) }).text()
}

// Goes back by the history's own keys. Generations count from 1, as they do on the screen.
pub fn Player.go_back_to(edit self, generation: Int) {
  keys = "h{up.repeat(@state.breeder.history.size - 1 - generation)}\r"
  expect @press(keys).contains("Went back to generation {generation}.")
}

pub fn Player.favorite_settings(self) -> Text {
  Trait.all.map(which => @state.breeder.favorite.genome.label(which)).join(" ")
}

// Expects A and B to show each of these in turn, and presses Space after each.
pub fn Player.expect_pages(edit self, pages: [Text], line_count: Int = 1) {
  for page in pages {
    screen = @press("")
    expect read_back(screen, "─ A", @state.breeder.favorite, line_count) == page
    expect read_back(screen, "─ B", @state.breeder.challenger, line_count) == page
    _ = @press(" ")
  }
}

pub fn saved_text() -> Text {
  Fs.files["alphabet-1.txt"].utf8() else panic("it isn't text")
}

// Whether one of the files on the disk has exactly this alphabet.
pub fn is_on_disk(font: Alphabet) -> Bool {
  expected = grids.text(font)
  Fs.files.any((_, contents) => contents == expected.bytes)
}
