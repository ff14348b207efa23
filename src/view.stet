// What the screen shows, and what each key does.
import extra/term_ui as ui
import extra/tui { Event, Frame, Style }
import ./alphabet { Alphabet }
import ./app { App, Browsing, Mode }
import ./blocks { line_rows }
import ./breeder { Breeder }
import ./genome { Genome, Locks, Trait }
import ./glyph { cell_width }
import ./kept { Kept }
import ./pages { TextArea }
import ./sheets { ChangedCharacter, Sheet, Sheets }
import ./skeleton { characters }
import ./taste { wildest_limit }

const muted = Style { dim: true }
const locked = Style { color: :magenta, reverse: true }
const highlighted = Style { color: :yellow }

// A specimen needs a title and a line of text, with one character beside the changed character.
const min_specimen_rows = 1 + line_rows
const min_specimen_columns = 2 * cell_width

const history_rows = 4
const no_preview = "Enlarge the terminal to see this generation."
const keep_question = "Keep or release which character? Type its letter or digit, or Esc to cancel."
const text_prompt = "Your text: "
const max_text_size = 40

pub fn show(edit state: App) {
  // Picking and going back only happen where a claim ties them to the screen.
  claim never uses Breeder.pick except [choosing]
  claim never uses Breeder.go_back except [browsing]

  // Breeder's rules hold for the whole session, and a lock or a kept character only changes by
  // being toggled.
  claim never uses Breeder.new
  claim never uses Breeder.open
  claim never uses Breeder.lock except [App.toggle_lock]
  claim never uses Breeder.unlock except [App.toggle_lock]
  claim never uses Breeder.keep except [App.toggle_kept]
  claim never uses Breeder.release except [App.toggle_kept]

  // Every pick is remembered, and there's no way to quit without regard to it.
  claim never uses App.new
  claim never uses App.of
  claim never uses Breeder.pick except [App.pick]
  claim never uses ui.quit except [quit_or_ask, quit_dialog]

  ui.intercept_keys(event => {
    if event is :key(_, _) { state.notice.clear() }
    if answer_text(edit state, event) { return true }
    state.mode is :asking_character and answer_character(edit state, event)
  })

  status_line(state)
  if state.mode.in_history() is some(at) { browsing(edit state, at) } else { choosing(edit state) }
  for i, digit in "123456789".char_list() {
    if ui.is_pressed(:char(digit)) { state.toggle_lock(Trait.all[i]) }
  }

  if ui.is_pressed(:char('q')) { quit_or_ask(edit state) }
  if state.mode is :confirming_quit(behind) { quit_dialog(edit state, behind) }
}

// While k waits for its character, no key does its usual job. Returns false to pass a key on, which
// it only does for those such as Ctrl-C.
fn answer_character(edit state: App, event: Event) -> Bool {
  :key(key, :plain) = event else return false
  if key is :escape { state.mode = :choosing }
  if key is :char(char) and characters.find(char) is some(index) {
    state.mode = :choosing
    state.toggle_kept(index)
  }

  true
}

// While t asks for a text, it takes every key but Ctrl-C. Returns false to pass a key on.
fn answer_text(edit state: App, event: Event) -> Bool {
  claim result == ((old state).mode is :typing(_) and event is not :key(:char('c'), :ctrl))

  // No key picks, locks, keeps, saves or quits.
  claim identical(state.breeder, (old state).breeder)
  claim state.saved == (old state).saved
    and state.has_unsaved_picks == (old state).has_unsaved_picks
  claim never uses files
  claim never uses ui.quit

  :typing(draft) = edit state.mode else return false
  match event {
    :key(:char('c'), :ctrl) => return false
    :key(:char(char), :plain) => type_char(edit draft, char)
    :paste(pasted) => for char in pasted.chars { type_char(edit draft, char) }
    // Some terminals send Backspace as Ctrl-H.
    :key(:backspace, :plain) | :key(:char('h'), :ctrl) => _ = draft.pop()
    :key(:enter, :plain) => state.set_text(draft)
    :key(:escape, :plain) => state.mode = :choosing
    else => {}
  }

  true
}

fn type_char(edit draft: Text, char: Char) {
  if draft.size < max_text_size and (char == ' ' or characters.has(char)) { draft.push_char(char) }
}

fn quit_or_ask(edit state: App) {
  spec is_safe = (old state).is_saved((old state).breeder.favorite)
  claim if is_safe and not (old state).has_unsaved_picks {
    ui.quit called
  } else {
    ui.quit never called and state.mode is :confirming_quit(_)
  }

  if state.has_unsaved_work() {
    state.mode = :confirming_quit(state.mode.in_history())
  } else {
    ui.quit()
  }
}

fn quit_dialog(edit state: App, behind: Browsing?) {
  resumed: Mode = if behind is some(at) { :browsing(at) } else { :choosing }

  // Saving A wouldn't keep her other picks, so that's only offered if A itself is unsaved.
  can_save = state.has_unsaved_favorite()
  title = if can_save { "Your favorite isn't saved" } else { "Your latest picks aren't saved" }
  ui.dialog("quit", title, () => {
    if can_save and ui.is_pressed(:char('s'), help: "save and quit") {
      state.mode = resumed
      state.save()
      if not state.has_unsaved_work() { ui.quit() }
    }

    if ui.is_pressed(:char('q'), help: "quit anyway") { ui.quit() }
    if ui.is_pressed(:escape, help: "stay") { state.mode = resumed }
    ui.key_help()
  })
}

fn status_line(state: App) {
  if state.mode is :typing(draft) { return draft_line(draft) }
  message: Str = if state.mode is :asking_character { keep_question } else { state.notice }
  if not message.is_empty() {
    return ui.label(message, style: Style { ..highlighted, bold: true })
  }

  limit = state.breeder.taste.limit()
  ui.row(() => {
    ui.label("Breed a Pixel Alphabet", style: Style { bold: true })
    ui.spacer()
    ui.label(
      "generation {state.breeder.history.size}   changes: fine {"●".repeat(limit)}{"○".repeat(wildest_limit - limit)} wild"
    )
  })
}

// If it's too long for the terminal, its start scrolls off, so that she sees what she's typing.
fn draft_line(draft: Str) {
  ui.canvas(height: :fixed(1), (edit frame) => {
    line = "{text_prompt}{draft}"
    cursor = min(line.size, frame.columns - 1)
    frame.put(cursor - line.size, 0, line, Style { ..highlighted, bold: true })
    frame.put(text_prompt.size + max_text_size + 2, 0, "Enter sets it, Esc cancels", muted)
    frame.cursor = (cursor, 0)
  })
}

fn choosing(edit state: App) {
  // A pick is only taken while both specimens are shown, with a character in which they differ.
  claim before Breeder.pick(pair, _) {
    any show_specimen(_, font, shown, width, height) returned _ {
      font == pair.favorite
        and width >= 20
        and height >= 9
        and shown.fits(TextArea { cells: width / 10, line_count: (height - 1) / 8 })
        and shown.tells_apart(pair.favorite, pair.challenger)
        and show_specimen(font: pair.challenger, sheet: shown, columns: width, rows: height) called
    }
  }

  a = state.breeder.favorite
  b = state.breeder.challenger
  var place = 0
  ui.with_size((columns, rows) => {
    lists_kept = not a.kept.is_empty() and rows > 2 * min_specimen_rows
    height = if lists_kept { (rows - 1) / 2 } else { rows / 2 }

    // Even with no room for them, the history needs a page of A's and B's to open at.
    area = text_area(max(columns, min_specimen_columns), max(height, min_specimen_rows))
    current = current_sheets(state, area)
    sheet = state.bookmark.sheet(current)
    place = sheet.page.start

    has_room = columns >= min_specimen_columns and rows >= 2 * min_specimen_rows
    if ui.is_pressed(:char(' ')) { state.turn_page(has_room and current.extra is not none) }

    // She can't pick here, since a cropped pair might look the same.
    if not has_room {
      return ui.text("Enlarge the terminal to see both specimens.")
    }

    show_specimen("A  your favorite", a, sheet, columns, height)
    show_specimen("B  a variation", b, sheet, columns, height)
    if lists_kept { kept_line(a.kept) }
    (picks_a, picks_b) = (ui.is_pressed(:char('a')), ui.is_pressed(:char('b')))
    if picks_a or picks_b {
      state.pick(if picks_a { :favorite } else { :challenger })
    }
  })

  trait_headings(state.breeder.locks)
  trait_row("A", a.genome, a.genome)
  trait_row("B", b.genome, a.genome)
  if ui.is_pressed(:char('k')) { state.mode = :asking_character }
  if ui.is_pressed(:char('t')) { state.mode = :typing("") }
  if ui.is_pressed(:char('w')) { state.go_wild() }
  if ui.is_pressed(:char('h')) { state.open_history(place) }
  if ui.is_pressed(:char('s')) { state.save() }
  ui.label(
    "a b pick  1-9 lock  k keep  h back  w wild  t text  space more  s save A  q quit",
    style: muted,
  )
}

// Lays out the page that A and B are on.
fn current_sheets(state: App, area: TextArea) -> Sheets {
  require area.cells >= 2
  claim every sheet in result.list() { sheet.fits(area) }
  claim every sheet in result.list() {
    sheet.tells_apart(state.breeder.favorite, state.breeder.challenger)
  }

  a = state.breeder.favorite
  b = state.breeder.challenger
  match state.text {
    some(text) => sheets.own_sheets(pages.page(text, state.bookmark.page, area), a, b, area)
    none => Sheets { first: sheets.sample_sheet(state.bookmark.page, a, b, area) }
  }
}

fn browsing(edit state: App, at: Browsing) {
  // The preview never shows any alphabet but the one that Enter brings back.
  claim before App.go_back(_, chosen, ancestor) {
    chosen == at.selected and every show_specimen(_, font, _, _, _) returned _ { font == ancestor }
  }

  // Enter is only taken while that preview is laid out, with room for a line of text.
  claim before App.go_back(_, _, ancestor) {
    any show_specimen(_, font, _, _, height) returned _ { font == ancestor and height >= 9 }
  }

  // A and B stay on their page, except that going back leaves its extra page, as a pick does.
  claim state.bookmark.page == (old state).bookmark.page
  claim state.bookmark.is_on_extra_page
    == ((old state).bookmark.is_on_extra_page and App.go_back never called)

  index = at.selected
  revived = state.revived(index)
  history = state.breeder.history
  var is_previewed = false, preview_rows = 0
  ui.with_size((columns, rows) => {
    preview_rows = rows
    if columns < min_specimen_columns or rows < min_specimen_rows { return ui.text(no_preview) }

    font = revived else return ui.text("This generation can't come back", style: highlighted)
    title = "Generation {index + 1}{caveat(font, history[index].font, state.breeder.locks)}"
    area = text_area(columns, rows)
    text = state.text else sheets.sample
    number = pages.page_holding(text, at.place, area) + at.pages_turned
    page = pages.page(text, number, area)
    show_specimen(title, font, Sheet { page }, columns, rows)
    is_previewed = true
  })

  // If the list leaves no row for that message, it takes the headings' place.
  if preview_rows == 0 { ui.label(no_preview) } else { trait_headings(state.breeder.locks) }

  // The kept characters take one of the list's rows, so that the preview fits wherever it did
  // without them.
  kept = state.breeder.favorite.kept
  list_rows = if kept.is_empty() { history_rows } else { history_rows - 1 }
  selected = ui.list("history", history.size, index, height: :fixed(list_rows), i => {
    trait_row("{i + 1}", history[i].font.genome, state.breeder.favorite.genome)
  })

  if not kept.is_empty() { kept_line(kept) }
  if edit state.mode is :browsing(now) {
    now.selected = selected
    if ui.is_pressed(:char(' ')) { now.pages_turned += 1 }
  }

  if is_previewed and revived is some(font) and ui.is_pressed(:enter) { state.go_back(index, font) }
  if ui.is_pressed(:escape) or ui.is_pressed(:char('h')) { state.mode = :choosing }
  ui.label("↑ ↓ choose   enter go back to it   esc cancel   space more text", style: muted)
}

fn caveat(revived: Alphabet, ancestor: Alphabet, locks: Locks) -> Str {
  if revived.matches(ancestor) { return "" }
  is_lock_in_way = Trait.all.any(
    which => locks.has(which) and revived.genome.get(which) != ancestor.genome.get(which)
  )
  if is_lock_in_way { ", adjusted to your locks" } else { ", adjusted to your kept characters" }
}

// How many cells a specimen of this size has on each line, and how many lines under its title.
fn text_area(columns: Size, rows: Size) -> TextArea {
  TextArea { cells: columns / cell_width, line_count: (rows - 1) / line_rows }
}

fn show_specimen(title: Str, font: Alphabet, sheet: Sheet, columns: Size, rows: Size) {
  claim before paint_specimen(_, _, set_in, painted) { set_in == font and painted == sheet }

  ui.canvas(
    width: :fixed(columns),
    height: :fixed(rows),
    (edit frame) => paint_specimen(edit frame, title, font, sheet),
  )
}

fn paint_specimen(edit frame: Frame, title: Str, font: Alphabet, sheet: Sheet) {
  claim before blocks.typeset(_, set_in, _, _) { set_in == font }

  // Given room, each line is set in its own rows.
  claim if old frame.columns >= 20 and old frame.rows >= 9 {
    every i, line in sheet.page.lines {
      any blocks.typeset(_, _, text, top) returned _ { text == line and top == 1 + 8 * i }
    }
  }

  // Given room, the changed character is drawn, and nothing is drawn over it.
  claim if sheet.changed is some(changed) and old frame.columns >= 20 and old frame.rows >= 9 {
    put_changed(font: font, changed: changed) called
  }

  claim after put_changed returned _ { Frame.put never called }

  (columns, rows) = (frame.columns, frame.rows)
  frame.put(0, 0, "─".repeat(columns), muted)
  frame.put(1, 0, " {title} ", Style { color: :cyan, bold: true })
  if columns < min_specimen_columns or rows < min_specimen_rows { return }

  for i, line in sheet.page.lines { blocks.typeset(edit frame, font, line, 1 + i * line_rows) }

  if sheet.changed is some(changed) { put_changed(edit frame, font, changed) }
}

// It takes its line's last whole cell.
fn put_changed(edit frame: Frame, font: Alphabet, changed: ChangedCharacter) {
  proved require frame.columns >= 10 and frame.rows >= 9
  claim if font.glyph(changed.char) is some(own) {
    last blocks.put_glyph(_, drawn, left, top, _) returned _
      and drawn == own
      and 0 <= left <= old frame.columns - 10
      and left == (old frame.columns / 10 - 1) * 10
      and top == 1 + 8 * changed.line
      and if changed.line < (old frame.rows - 1) / 8 { top <= old frame.rows - 8 }
  }

  claim after blocks.put_glyph returned _ { Frame.put never called }

  column = (frame.columns / cell_width - 1) * cell_width
  frame.put(column, 0, if changed.line == 0 { " changed " } else { " changed ↓" }, highlighted)
  if font.glyph(changed.char) is some(drawn) {
    blocks.put_glyph(edit frame, drawn, column, 1 + changed.line * line_rows, highlighted)
  }
}

fn kept_line(kept: Kept) {
  ui.label("kept: {kept.names()}", style: Style { color: :magenta })
}

const row_name_width = 4

fn column_width(which: Trait) -> Size {
  var width = which.name.size + 2
  for label in which.labels { width = max(width, label.size) }
  width
}

// Each heading has its key. A lock shows as a star too, for terminals without color.
fn trait_headings(locks: Locks) {
  ui.row(gap: 1, () => {
    ui.label("", width: :fixed(row_name_width))
    for i, which in Trait.all {
      (mark, style) = if locks.has(which) { ("*", locked) } else { (" ", muted) }
      ui.label("{i + 1}{mark}{which.name}", style: style, width: :fixed(column_width(which)))
    }
  })
}

// Highlights the settings that differ from the favorite's.
fn trait_row(name: Str, traits: Genome, favorite: Genome) {
  ui.row(gap: 1, () => {
    ui.label(name, width: :fixed(row_name_width))
    for which in Trait.all {
      style = if traits.get(which) == favorite.get(which) { Style {} } else { highlighted }
      ui.label(traits.label(which), style: style, width: :fixed(column_width(which)))
    }
  })
}
