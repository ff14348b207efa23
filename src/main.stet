// breed
//
// Grows a fixed-width pixel typeface from repeated choices between two specimens.
import cli
import io
import screen_io { ScreenIo }
import system
import terminal
import extra/term_ui as ui
import ./alphabet { Flaw }
import ./app { App }
import ./breeder { Breeder, NothingToVary }
import ./reader { BadLine }
import ./view

// Breeds a pixel alphabet.
data Options {
  seed: u64?,       // the same seed and keys give the same alphabets
  open: cli.File?,  // start from a saved alphabet, whose grids you may have edited
}

Options is cli.Cli { open as "--open FILE" }

// Nothing that's already on the disk is ever replaced or removed.
claim never uses files except [io.read, io.save_new]

// How long the program has to finish after a signal such as SIGTERM.
const time_to_stop = 5s

// Takes over the terminal, runs the view until it ends, and then puts the terminal back.
fn run_on_screen(edit app: App) -> ui.Ending {
  (ending, received) = terminal.full_screen(time_to_stop, screen => with ScreenIo = screen.io() {
    ui.run(edit app, (edit draft, edit provider) => with ui.View = edit provider {
      view.show(edit draft)
    })
  })

  // If a signal stopped the program, it exits by that signal once main has returned.
  if received is some(signal) { Signals.exit_with_signal(signal) }
  ending
}

type CantOpen { reason: Text }

fn open(path: Path, seed: u64) -> App {
  App.of(Breeder.open(reader.parse(io.read(path)), seed)) catch e {
    reason: Text = match e {
      io.Error(error) => "{error.reason}"
      BadLine(bad) => "line {bad.number}: {bad.reason}"
      Flaw(flaw) => flaw.message()
      NothingToVary(_) => "its kept and edited characters leave nothing to vary (editing a trait doesn't redraw the grids)"
    }

    fail CantOpen { reason }
  }
}

fn main() -> u8 {
  options = cli.read<Options>("breed") catch e { return cli.report(e) }
  seed = options.seed else Random.bytes(8).load_le64(0)
  var app = if options.open is some(file) {
    open(file.path(), seed) catch e {
      return io.report(1, "breed: can't open {file}: {system.unquoted_line(e.reason)}")
    }
  } else {
    App.new(seed)
  }

  ending = run_on_screen(edit app) catch e {
    return io.report(1, "breed: can't use the terminal: {e}")
  }

  match ending {
    :quit => 0
    :interrupted => 130  // as a shell reports Ctrl-C
  }
}
