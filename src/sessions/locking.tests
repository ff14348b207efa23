// Locking a trait with a digit.
import system { FakeDisk }
import /src/helpers { close_pairs }
import ./player { Player, saved_text }

with Fs, Disk, FileInfo, FileControl = FakeDisk.new()

test "a digit locks its trait and unlocks it, and the notice lasts until the next key" {
  var player = Player.new()
  expect player.press("3").contains("Locked weight: light.")
  screen = player.press("b")
  expect screen.contains("3*weight") and not screen.contains("Locked")
  expect player.press("3").contains("3 weight")
}

test "each digit stars its own heading, and no other" {
  heading =
    each("1*height 2*round 3*weight 4*serifs 5*width 6*bars 7*reach 8*slant 9*forms".words().list())
  var player = Player.new()
  screen = player.press(heading[..1])
  expect screen.contains(heading) and screen.count("*") == 1
  expect not player.press(heading[..1]).contains("*")
}

test "it says why the last trait can't be locked" {
  var player = Player.new()
  screen = player.press("123456789")
  expect screen.contains("Locking forms would leave nothing to vary") and screen.contains("9 forms")
}

test "the variation that a lock leaves keeps its characters apart" {
  var player = Player.new(seed: 152)
  _ = player.press("4bs")
  expect saved_text().contains("serifs: none\n")
  expect close_pairs(saved_text()) == []
}
