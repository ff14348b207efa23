// The questions that k, t and q ask, and what each key does in them.
import extra/term_ui as ui
import extra/tui { Event }
import ./app { App, Browsing, Mode }
import ./skeleton { characters }
import ./styles { muted, prompting }

pub const keep_question =
  "Keep or release which character? Type its letter or digit, or Esc to cancel."

const text_prompt = "Your text: "
const max_text_size = 40

// While k waits for its character, no key does its usual job. Returns false to pass a key on, which
// it only does for those such as Ctrl-C.
pub fn answer_character(edit state: App, event: Event) -> Bool {
  :key(key, :plain) = event else return false
  if key is :escape { state.mode = :choosing }
  if key is :char(char) and characters.find(char) is some(index) {
    state.mode = :choosing
    state.toggle_kept(index)
  }

  true
}

// While t asks for a text, it takes every key but Ctrl-C. Returns false to pass a key on.
pub fn answer_text(edit state: App, event: Event) -> Bool {
  claim result == ((old state).mode is :typing(_) and event is not :key(:char('c'), :ctrl))

  // No key picks, locks, keeps, saves or quits.
  claim identical(state.breeder, (old state).breeder)
  claim state.saved == (old state).saved
    and state.has_unsaved_picks == (old state).has_unsaved_picks
  claim never uses files
  claim never uses ui.quit

  :typing(draft) = edit state.mode else return false
  match event {
    :key(:char('c'), :ctrl) => return false
    :key(:char(char), :plain) => type_char(edit draft, char)
    :paste(pasted) => for char in pasted.chars { type_char(edit draft, char) }
    // Some terminals send Backspace as Ctrl-H.
    :key(:backspace, :plain) | :key(:char('h'), :ctrl) => _ = draft.pop()
    :key(:enter, :plain) => state.set_text(draft)
    :key(:escape, :plain) => state.mode = :choosing
    else => {}
  }

  true
}

fn type_char(edit draft: Text, char: Char) {
  if draft.size < max_text_size and (char == ' ' or characters.has(char)) { draft.push_char(char) }
}

// If it's too long for the terminal, its start scrolls off, so that she sees what she's typing.
pub fn draft_line(draft: Str) {
  ui.canvas(height: :fixed(1), (edit frame) => {
    line = "{text_prompt}{draft}"
    cursor = min(line.size, frame.columns - 1)
    frame.put(cursor - line.size, 0, line, prompting)
    frame.put(text_prompt.size + max_text_size + 2, 0, "Enter sets it, Esc cancels", muted)
    frame.cursor = (cursor, 0)
  })
}

pub fn quit_or_ask(edit state: App) {
  spec is_safe = (old state).is_saved((old state).breeder.favorite)
  claim if is_safe and not (old state).has_unsaved_picks {
    ui.quit called
  } else {
    ui.quit never called and state.mode is :confirming_quit(_)
  }

  if state.has_unsaved_work() {
    state.mode = :confirming_quit(state.mode.in_history())
  } else {
    ui.quit()
  }
}

pub fn quit_dialog(edit state: App, behind: Browsing?) {
  resumed: Mode = if behind is some(at) { :browsing(at) } else { :choosing }

  // Saving A wouldn't keep her other picks, so that's only offered if A itself is unsaved.
  can_save = state.has_unsaved_favorite()
  title = if can_save { "Your favorite isn't saved" } else { "Your latest picks aren't saved" }
  ui.dialog("quit", title, () => {
    if can_save and ui.is_pressed(:char('s'), help: "save and quit") {
      state.mode = resumed
      state.save()
      if not state.has_unsaved_work() { ui.quit() }
    }

    if ui.is_pressed(:char('q'), help: "quit anyway") { ui.quit() }
    if ui.is_pressed(:escape, help: "stay") { state.mode = resumed }
    ui.key_help()
  })
}
