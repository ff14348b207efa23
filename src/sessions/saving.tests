// Saving A with s.
import crc
import system { FakeDisk }
import /src/alphabet { Alphabet }
import /src/genome
import /src/grids
import /src/helpers { close_pairs }
import ./player { Player, saved_text }

with Fs, Disk, FileInfo, FileControl = FakeDisk.new()

test "s saves the favorite, and never over another file" {
  Fs.files["alphabet-2.txt"] = copy "mine".bytes
  var player = Player.new()
  expect player.press("s").contains("Saved A as alphabet-1.txt.")
  expect player.press("bs").contains("Saved A as alphabet-3.txt.")
  expect Fs.files["alphabet-1.txt"] == grids.text(Alphabet.grow(genome.plain)).bytes
  expect Fs.files["alphabet-2.txt"] == "mine"
  expect Fs.files["alphabet-3.txt"] == grids.text(player.state.breeder.favorite).bytes
}

test "a save that fails says so, and doesn't quit" {
  Fs.free_bytes = 0
  var player = Player.new()
  expect player.press(each("bs", "bqs")).contains("Not saved")
  expect not player.session.has_quit() and player.state.has_unsaved_work()
}

test "every pair in a saved alphabet is at least three pixels apart" {
  (seed, keys) = each((152, "bs"), (23, "bs"), (99, "bbbs"))
  var player = Player.new(u64(seed))
  _ = player.press(keys)
  expect close_pairs(saved_text()) == []
}

// The closest pairs are h and n in the starting alphabet, and b and h in the black one.
test "an alphabet whose closest pair is exactly three pixels apart is saved with its pixels intact" {
  (keys, settings, checksum) = each(
    ("s", "medium soft light none normal thin medium upright book", 0xbeb852b0),
    ("bs", "medium soft black slab wide thin long upright book", 0x8ca7c2dc),
  )
  var player = Player.new(seed: 2)
  _ = player.press(keys)
  expect player.favorite_settings() == settings
  expect crc.crc32(0, saved_text()) == checksum and close_pairs(saved_text()) == []
}

test "with no room for A and B, locking, keeping and saving still work" {
  var player = Player.new()
  _ = player.press("b")
  player.session.resize((80, 22))
  expect player.press("3kms").contains("Enlarge") and player.state.breeder.locks.has(:weight)
  expect Player.open(saved_text()).favorite_settings()
    == "tall oval bold spurs normal thick medium upright simple"
  expect saved_text().contains("\nkept: m\n")
}
