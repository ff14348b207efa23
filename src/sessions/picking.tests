// What A and B show, and picking between them.
import system { FakeDisk }
import /src/app { App }
import /src/genome
import /src/pages { TextArea }
import /src/sheets
import ./player { Player }
import ./reading { read_back, specimens }

with Fs, Disk, FileInfo, FileControl = FakeDisk.new()

test "each specimen reads back as its own alphabet's pixels, with the changed character whole" {
  (columns, rows, line_count) = each((20, 23, 1), (39, 24, 1), (80, 24, 1), (133, 41, 2))
  var player = Player.new(each(1, 7), (columns, rows))
  for key in "bbab a bw".char_list() {
    screen = player.press("{key}")
    (a, b) = (player.state.breeder.favorite, player.state.breeder.challenger)
    cells = columns / 10 - 1
    var lines =
      pages.page(sheets.sample, player.state.bookmark.page, TextArea { cells, line_count }).lines
    lines[0] = "{lines[0].pad_end(cells)}{sheets.most_changed(a, b)}"
    for (title, font) in [("─ A", a), ("─ B", b)] {
      expect read_back(screen, title, font, line_count) == lines.join("\n")
    }
  }
}

test "the screen names the traits, and shows how fine the changes are" {
  var player = Player.new()
  expect player.press("").contains("A    medium   soft    light    none     normal  thin")
  expect player.press("aaaa").contains("fine ●●●●●○○ wild")
  expect player.press("w").contains("fine ●●●●●●● wild")
}

test "a picks the upper specimen, and b moves the lower one up" {
  var player = Player.new()
  _ = player.press("a")
  expect player.state.breeder.favorite.genome == genome.plain
  offered = player.state.breeder.challenger
  _ = player.press("b")
  expect player.state.breeder.favorite == offered
}

test "even the finest changes are visible, on every page and on the smallest screen" {
  var player = Player.new(size: each((20, 24), (80, 23), (80, 24), (133, 41)))
  for _ in 0..24 {
    _ = player.press("a")
    for _ in 0..66 {
      (a, b) = specimens(player.press(" "))
      expect a != b
    }
  }
}

test "a screen of any size shows two different specimens, or else takes no pick" (
  columns: u8,
  rows: u8,
) {
  var player = Player.new(size: (Int(columns), Int(rows)))
  screen = player.press("b")
  if screen.contains("─ A") {
    (a, b) = specimens(screen)
    expect a != b
  } else {
    expect (columns < 20 or rows < 23) and player.state.breeder.favorite.genome == genome.plain
  }
}

test "a screen that's one column or row too small takes no pick" {
  var player = Player.new(size: each((19, 23), (20, 22)))
  expect player.press("aabb").contains("Enlarge")
  expect player.state.breeder.challenger == App.new(1).breeder.challenger
}

test "on a very short screen, the request to enlarge it only gets a row that the table leaves" {
  rows = each(5, 6)
  var player = Player.new(size: (80, rows))
  screen = player.press("")
  expect screen.contains("Enlarge") == (rows == 6) and screen.contains("q quit")
}
