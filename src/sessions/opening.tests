// Sessions that start from a file. The program's own refusals are in src/main.tests.
import crc
import system { FakeDisk }
import /src/breeder
import /src/genome
import /src/helpers { grid_in, has_gap, plain_file, two_bowl_file, with_grid }
import ./player { Player, escape, favorite_question, saved_text }
import ./reading { cell_at, row_under }

with Fs, Disk, FileInfo, FileControl = FakeDisk.new()

test "README.md's first session goes as it says" {
  var player = Player.new(seed: 1)
  _ = player.press("b")
  expect player.favorite_settings().starts_with("tall oval bold ")
  expect player.press("3").starts_with("Locked weight: bold.")
  expect player.press("km").contains("\nkept: m\n")
  expect player.press("b").contains("fine ●●●●●●● wild")
  expect player.favorite_settings() == "low oval bold none narrow thin short leaning simple"
  expect player.press("aa").contains("fine ●●●●●●○ wild")
  expect player.press("s").starts_with("Saved A as alphabet-1.txt.")
  _ = player.press("q")
  expect player.session.has_quit()

  var reopened = Player.open(saved_text())
  expect reopened.press("").contains("\nkept: m\n")
  expect reopened.state.breeder.favorite == player.state.breeder.favorite
}

test "an opened file is generation 1, with a limit of 3 notches that falls as usual" {
  var player = Player.open(plain_file().replace("\n", each("\n", "\r\n")))
  screen = player.press("")
  expect screen.contains("generation 1   changes: fine ●●●○○○○ wild")
  expect not screen.contains("kept") and not screen.contains("*")
  expect player.state.breeder.challenger.genome.distance(genome.plain) == 3
  expect player.press("a").contains("fine ●●●○○○○") and player.press("a").contains("fine ●●○○○○○")
  expect player.press("w").contains("fine ●●●●●●●")
}

test "a hand-drawn g shows in both specimens, and comes back kept after it's released" {
  mine = grid_in(two_bowl_file(), 'g')
  var player = Player.open(two_bowl_file())
  opened = player.press("")
  released = player.press("kgx")
  expect released.contains("generation 2 ") and not released.contains("kept")
  expect cell_at(released, 0, row_under(released, "─ A")) == grid_in(plain_file(), 'g')
  expect player.press("q").contains(favorite_question)
  _ = player.press(escape)
  player.go_back_to(1)
  returned = player.press("x")
  expect returned.contains("generation 3 ")
  for screen in [opened, returned] {
    expect screen.contains("\nkept: g\n")
    for title in ["─ A", "─ B"] { expect cell_at(screen, 0, row_under(screen, title)) == mine }
  }
}

test "editing a trait keeps the characters that it would redraw, until each is released" {
  var player = Player.open(plain_file().replace("forms: book", "forms: simple"))
  expect player.press("").contains("\nkept: aimy0\n")
  screen = player.press("kax")  // The x clears the notice.
  expect screen.contains("\nkept: imy0\n")
  expect screen.contains("generation 2   changes: fine ●●●○○○○ wild")
}

test "a character stays kept if the edited trait would draw it too like another" {
  var player = Player.open(plain_file().replace("reach: medium", "reach: short"))
  expect player.press("").contains("\nkept: bdfghjklpqy0123456789\n")
  expect player.press("kh")
    .contains("Not released: h and n need to be at least three pixels apart.")
}

test "a black k with slab serifs has its gap, and an older file's solid one opens as kept" {
  var player = Player.new(seed: 2)
  _ = player.press("bs")
  expect player.favorite_settings() == "medium soft black slab wide thin long upright book"
  expect has_gap(grid_in(saved_text(), 'k'))

  // The checksum is that of the file that older versions saved for these keys.
  var solid = grid_in(saved_text(), 'k')
  solid[12] = "#########."
  older = with_grid(saved_text(), 'k', solid)
  expect crc.crc32(0, older) == 0x9cecdf26

  var reopened = Player.open(older)
  screen = reopened.press("tkick\r")
  expect screen.contains("\nkept: k\n") and cell_at(screen, 0, row_under(screen, "─ A")) == solid

  // As with any edited grid, it can't be the last character that's free to vary.
  others = "book\nkept: abcdefghijlmnopqrstuvwxyz0123456789\n"
  expect Player.open(saved_text().replace("book\n", others)) succeeds
  expect Player.open(older.replace("book\n", others)) fails breeder.NothingToVary {}
}
