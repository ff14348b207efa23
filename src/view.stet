// The whole screen: its top line, either A and B or the history, and the keys that work in both.
import extra/term_ui as ui
import extra/tui { Style }
import ./app { App }
import ./breeder { Breeder }
import ./browsing
import ./choosing
import ./genome { Trait }
import ./questions {
  answer_character, answer_text, draft_line, keep_question, quit_dialog, quit_or_ask,
}
import ./styles { prompting }
import ./taste { wildest_limit }

pub fn show(edit state: App) {
  // Picking and going back only happen where a claim ties them to the screen.
  claim never uses Breeder.pick except [choosing.show]
  claim never uses Breeder.go_back except [browsing.show]

  // Breeder's rules hold for the whole session, and a lock or a kept character only changes by
  // being toggled.
  claim never uses Breeder.new
  claim never uses Breeder.open
  claim never uses Breeder.lock except [App.toggle_lock]
  claim never uses Breeder.unlock except [App.toggle_lock]
  claim never uses Breeder.keep except [App.toggle_kept]
  claim never uses Breeder.release except [App.toggle_kept]

  // Every pick is remembered, and there's no way to quit without regard to it.
  claim never uses App.new
  claim never uses App.of
  claim never uses Breeder.pick except [App.pick]
  claim never uses ui.quit except [quit_or_ask, quit_dialog]

  ui.intercept_keys(event => {
    if event is :key(_, _) { state.notice.clear() }
    if answer_text(edit state, event) { return true }
    state.mode is :asking_character and answer_character(edit state, event)
  })

  ui.with_size((columns, rows) => {
    status_line(state)
    if state.mode.in_history() is some(at) {
      browsing.show(edit state, at, columns, rows)
    } else {
      choosing.show(edit state, columns, rows)
    }
  })

  for i, digit in "123456789".char_list() {
    if ui.is_pressed(:char(digit)) { state.toggle_lock(Trait.all[i]) }
  }

  if ui.is_pressed(:char('q')) { quit_or_ask(edit state) }
  if state.mode is :confirming_quit(behind) { quit_dialog(edit state, behind) }
}

fn status_line(state: App) {
  if state.mode is :typing(draft) { return draft_line(draft) }
  message: Str = if state.mode is :asking_character { keep_question } else { state.notice }
  if not message.is_empty() { return ui.label(message, style: prompting) }

  limit = state.breeder.taste.limit()
  ui.row(() => {
    ui.label("Breed a Pixel Alphabet", style: Style { bold: true })
    ui.spacer()
    ui.label(
      "generation {state.breeder.history.size}   changes: fine {"●".repeat(limit)}{"○".repeat(wildest_limit - limit)} wild"
    )
  })
}
