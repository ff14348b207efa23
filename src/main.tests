// These tests run the real main on a fake terminal. Time is simulated, so waiting takes no time.
import sockets { FakeSignals }
import system { FakeDisk, FakeEnv, FakeLog, FakeStdin, FakeStdout }
import unix { FakeTerminal }
import ./helpers { o_as_c_file, plain_file, two_bowl_file, with_ink }

with Env = FakeEnv.new(),
  Fs, Disk, FileInfo, FileControl = FakeDisk.new(),
  Log = FakeLog.new(),
  Signals = FakeSignals.new(),
  Stdin = FakeStdin { input: [], stays_open: true },
  Stdout, Console = FakeStdout.new(),
  Terminal = FakeTerminal.new()

test "q quits, and the terminal is put back" {
  // If the q were lost, the program would rightly keep running.
  run_as_written()
  Stdin.after(1s, "a")
  Stdin.after(2s, "q")
  expect main() == 0 and Terminal.mode is :normal
  expect Stdout.out.contains("your favorite")
}

test "quitting anyway, with unsaved picks, is a success and writes no file" {
  run_as_written()
  Stdin.after(1s, "bbbbh\x1b[H\rq")
  Stdin.after(2s, "s")
  Stdin.after(3s, "q")
  expect main() == 0 and Fs.files.is_empty()
  expect Stdout.out.contains("Your latest picks aren't saved")
}

test "Ctrl-C quits without asking, and isn't a success" {
  run_as_written()
  Stdin.after(1s, each("\x03", "b\x03", "bh\r\x03", "k\x03", "btsum\x03"))
  expect main() == 130
}

test "the terminal is put back after SIGTERM" {
  run_as_written()  // If the signal were lost, the program would rightly keep running.
  Signals.after(1s, :term)
  _ = main()
  expect Terminal.mode is :normal and Signals.exit_signal == :term
}

test "it says so if there's no terminal" {
  Terminal.attached = false
  expect main() == 1 and Log.lines.any(line => line.contains("can't use the terminal"))
}

test "a saved file opens, and saves again with the same bytes" {
  run_as_written()
  Stdin.after(1s, "kgk1kqkbbbbbbbbbbbsq")
  expect main() == 0
  saved = copy Fs.files["alphabet-1.txt"]
  expect saved.contains("\nkept: bgq1\n")

  Env.arguments = ["--open", "alphabet-1.txt"]
  Stdin.after(1s, "sq")
  expect main() == 0
  expect Fs.files["alphabet-1.txt"] == saved and Fs.files["alphabet-2.txt"] == saved
}

test "a file with a byte-order mark opens with nothing kept, and saves without the mark" {
  run_as_written()
  Fs.files["mine.txt"] = "\u{feff}{plain_file()}".replace("\n", each("\n", "\r\n")).into_bytes()
  Env.arguments = ["--open", "mine.txt"]
  Stdin.after(1s, "sq")
  expect main() == 0 and Fs.files["alphabet-1.txt"] == plain_file().bytes
  expect Fs.files["mine.txt"].starts_with([0xef, 0xbb, 0xbf])
}

test "a seed repeats the offers for an opened file" {
  run_as_written()
  Fs.files["mine.txt"] = two_bowl_file().into_bytes()
  for seed in ["1", "1", "2"] {
    Env.arguments = ["--open", "mine.txt", "--seed", seed]
    Stdin.after(1s, "bbsq")
    expect main() == 0
  }

  expect Fs.files["alphabet-1.txt"] == Fs.files["alphabet-2.txt"]
  expect Fs.files["alphabet-1.txt"] != Fs.files["alphabet-3.txt"]
}

// Expects the program to stop with one line, without taking over the screen.
fn expect_refusal(reason: Str) {
  Env.arguments = ["--open", "mine.txt"]
  expect main() == 1 and Stdout.out.is_empty() and Terminal.mode is :normal
  expect Log.lines == ["breed: can't open mine.txt: {reason}"]
}

test "a missing file is refused" { expect_refusal("no such file or folder") }

const nothing_to_vary =
  "its kept and edited characters leave nothing to vary (editing a trait doesn't redraw the grids)"

test "a file that's refused is named, with the reason and what's at fault, and left as it was" {
  plain = plain_file()
  cases: List<(Text, Text)> = [
    ("", `line 1: expected "cell: 10 x 16", but the file ends`),
    (plain.replace("light", "heavy"), `line 5: expected "weight: " and one of light, bold, black`),
    (with_ink(plain, 'a', [(13, 10)]), "line 26: a has ink in the last column"),
    (with_ink(plain, 'l', [(14, 4)]), "l needs ink on the baseline, and none below it"),
    (o_as_c_file([(7, 2), (7, 7)]), "c and o need to be at least three pixels apart"),
    (
      plain.replace("book\n", "book\nkept: abcdefghijklmnopqrstuvwxyz0123456789\n"),
      nothing_to_vary,
    ),
    (plain.replace("light", "bold"), nothing_to_vary),
    ("\u{feff}\u{feff}{plain}", `line 1: expected "cell: 10 x 16"`),
  ]
  (file, reason) = each(cases)
  Fs.files["mine.txt"] = copy file.bytes
  expect_refusal(reason)
  expect Fs.files.size == 1 and Fs.files["mine.txt"] == file.bytes
}
