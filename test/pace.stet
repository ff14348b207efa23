// Checks that the built program, PROGRAM, keeps up with the keys when locks leave few alphabets
// legible, or most characters are kept. It's timed against itself with neither, so that the
// machine's speed doesn't matter.
import exec
import tasks

const key_count = 100
const max_slowdown = 10
const up = "\x1b[A"

// Types `opening`, and then `repeated` for about `key_count` keys. Returns how long that took.
fn time_keys(seed: Int, opening: Str, repeated: Str, limit: Duration) -> Duration {
  program = Env.get("PROGRAM") else panic("PROGRAM isn't set")
  command = exec.any_program(program, ["--seed={seed}"])
  options = exec.Start {
    input: :terminal,
    output: :terminal,
    rows: 24,
    columns: 80,
    input_permit: exec.any_input(),
  }

  :started(child) = exec.start(command, options) else panic("it didn't start")
  terminal = Exec.stream(child, :input) else panic("it has no terminal")
  _ = tasks.limit_waits(10s, () => terminal.next())  // It's ready for keys once it draws.

  start = Clock.monotonic()
  terminal.add("{opening}{repeated.repeat(key_count / repeated.size)}qq".bytes)
  while Clock.monotonic() - start < limit {
    output = tasks.limit_waits(limit, () => terminal.next()) catch _ { none }
    if output is none { break }
  }

  elapsed = Clock.monotonic() - start
  if elapsed >= limit {
    panic("seed {seed}, {opening} and then {repeated} took over {limit}")
  }

  if not exec.wait_for_end(child) is :exited(0) { panic("it didn't end cleanly") }
  elapsed
}

// The keys that keep or release this many characters. They leave x for last.
fn keeping(count: Int) -> Text {
  "abcdefghijklmnopqrstuvwyz0123456789x"[..count].char_list().map(char => "k{char}").join("")
}

fn main() {
  limit = time_keys(7, "b", "wa", 60s) * max_slowdown

  // Every key that searches, under any two locks. This seed's first B is low, square and black.
  for first in 1..=9 {
    for second in first + 1..10 {
      _ = time_keys(69, "b{first}{second}", "wawbh{up}  {second}{second}\r", limit)
    }
  }

  // Wild picks, with square and black locked.
  _ = time_keys(7, "b23", "wa", limit)

  // The same with bold and italic locked.
  _ = time_keys(14, "b38", "wa", limit)

  // The preview of a distant ancestor, with square and script locked.
  _ = time_keys(2696, "bbbb29h{up}{up}", " ", limit)

  // Every key that searches, with more and more kept. At 35, keeping x is refused.
  for count in [1, 18, 19, 30, 34, 35] {
    for locks in ["", "12"] {
      _ = time_keys(69, "b{locks}{keeping(count)}", "wawbh{up} \rk9k9kxkx", limit)
    }
  }

  // The preview of an ancestor that can't come back, since its a would be the 36th to be kept.
  _ = time_keys(7, "kab{keeping(35)}kxh", " ", limit)

  // There are few ways to draw an x, so 300 wild picks show them all, and then every genome within
  // the limit is a repeat. It's seven times as many keys.
  _ = time_keys(7, "{keeping(35)}{"wa".repeat(300)}{"kaka".repeat(4)}", "wa", limit * 7)
}
