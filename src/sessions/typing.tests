// Typing a text after t.
import system { FakeDisk }
import ./player { Player, all_but_nine, backspace, escape, paste, up }

with Fs, Disk, FileInfo, FileControl = FakeDisk.new()

test "keys that are typed into the text don't do their usual jobs" {
  var player = Player.new()
  screen = player.press("tbash 19 quick kwt\r")
  expect screen.contains("generation 1   changes: fine ●●●●●●● wild")
  expect not screen.contains("kept") and not screen.contains("*")
  expect not player.session.has_quit() and Fs.files.is_empty()
  player.expect_pages(["bash 19", "quick", "kwt", "bash 19"])
  _ = player.press("q")
  expect player.session.has_quit()
}

test "no key that's typed into the text changes anything but the text" {
  var player = Player.new(seed: 7)
  _ = player.press(each("", "b3kga"))
  before = copy player.state
  for byte in 0..128 {
    if byte is 3 | 13 | 27 { continue }  // Ctrl-C, Enter and Esc end the question.

    // The key comes first, with Alt, and then beyond the 40th character.
    key = Char(u8(byte))
    for keys in ["t{key}", "{escape}{key}", "{"x".repeat(40)}{key}", "\r"] {
      _ = player.press(keys)
    }

    expect player.state.mode is :choosing and player.state.text is not none
    (was, now) = (before.breeder, player.state.breeder)
    expect now.favorite == was.favorite and now.challenger == was.challenger
    expect now.locks == was.locks and now.taste == was.taste
    expect now.history == was.history
    expect player.state.has_unsaved_work() == before.has_unsaved_work()
    expect not player.session.has_quit() and Fs.files.is_empty()
  }
}

test "the top line shows what's typed, Backspace removes the last, and spare spaces are dropped" {
  rub_out = each(backspace, "\x08")
  var player = Player.new()
  expect player.press("t{rub_out}  Min_i   maxx").starts_with("Your text:   ini   maxx ")
  expect player.press(rub_out).starts_with("Your text:   ini   max ")
  _ = player.press("\r")
  player.expect_pages(["ini max", "ini max"])
}

test "t's question ignores other keys" {
  var player = Player.new()
  question = player.press("tsum")
  key = each("B", "é", "\t", up, "\x1b[3~", "\x1bq", "\x11", "\x15", "\x1a")
  expect player.press(key) == question and not player.session.has_quit()
}

test "a paste is typed into the text, and its line ends don't set it" {
  var player = Player.new()
  expect player.press("t" + paste("max_Size\rq")).starts_with("Your text: maxizeq ")
}

test "the text stops at 40 characters" {
  var player = Player.new()
  expect player.press("t{all_but_nine}9abcdef").lines()[0].trim_end()
    == "Your text: {all_but_nine}9abcd  Enter sets it, Esc cancels"
  _ = player.press("\r")
  player.expect_pages(["abcdefgh", "ijklmnop", "qrstuvwx", "yz012345", "6789abcd", "abcdefgh"])
}

test "a narrow top line scrolls to the end of what's typed" {
  var player = Player.new(size: (20, 23))
  expect player.press("t{all_but_nine}").lines()[0].trim_end() == "qrstuvwxyz012345678"
}

test "Esc leaves the text alone, and a blank one brings back the sample" {
  var player = Player.new()
  (start, question) = (player.press(""), player.press("t").lines()[0])
  mine = player.press("variable\r")
  expect player.press("t").lines()[0] == question
  _ = player.press("sum")
  expect player.press(escape) == mine
  player.expect_pages(["variable"])
  expect player.press(each("t  \r", "t\r")) == start
}

test "t asks for no text in the history, or in k's or q's question" {
  var player = Player.new()
  expect not player.press(each("bht", "kt", "bqt")).contains("Your text")
  expect player.state.mode is not :typing(_)
}
