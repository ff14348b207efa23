// The history's screen: a preview of one generation, above a list of them all.
import extra/term_ui as ui
import ./alphabet { Alphabet }
import ./app { App, Browsing }
import ./breeder { Breeder }
import ./genome { Locks, Trait }
import ./pages { Page, TextArea }
import ./sheets { Sheet }
import ./specimen { min_specimen_columns, min_specimen_rows, show_specimen, text_area }
import ./styles { highlighted, muted }
import ./trait_table { kept_line, trait_headings, trait_row }

const history_rows = 4
const no_preview = "Enlarge the terminal to see this generation."

// The top line, the headings, the list and the line of help.
const other_rows = history_rows + 3

type Preview = no_room | cant_come_back | revived(Alphabet)

// `columns` and `rows` are the whole terminal's.
pub fn show(edit state: App, at: Browsing, columns: Size, rows: Size) {
  // The preview never shows any alphabet but the one that Enter brings back.
  claim before App.go_back(_, chosen, ancestor) {
    chosen == at.selected and every show_specimen(_, font, _, _, _) returned _ { font == ancestor }
  }

  // Enter is only taken while that preview is laid out, with room for a line of text.
  claim before App.go_back(_, _, ancestor) {
    any show_specimen(_, font, _, _, height) returned _ { font == ancestor and height >= 9 }
  }

  // A and B stay on their page, except that going back leaves its extra page, as a pick does.
  claim state.bookmark.page == (old state).bookmark.page
  claim state.bookmark.is_on_extra_page
    == ((old state).bookmark.is_on_extra_page and App.go_back never called)

  preview_rows = max(rows - other_rows, 0)
  preview = preview_of(edit state, at.selected, columns, preview_rows)
  ui.column(
    height: :fixed(preview_rows),
    () => draw_preview(state, at, preview, columns, preview_rows),
  )

  // If the list leaves no row for the preview's message, that takes the headings' place.
  if preview_rows == 0 { ui.label(no_preview) } else { trait_headings(state.breeder.locks) }
  selected = list_generations(state.breeder, at.selected)
  ui.label("↑ ↓ choose   enter go back to it   esc cancel   space more text", style: muted)

  if edit state.mode is :browsing(now) { now.selected = selected }
  take_keys(edit state, at.selected, preview)
}

fn preview_of(edit state: App, index: Size, columns: Size, rows: Size) -> Preview {
  if columns < min_specimen_columns or rows < min_specimen_rows { return :no_room }
  :revived(state.revived(index) else return :cant_come_back)
}

fn draw_preview(state: App, at: Browsing, preview: Preview, columns: Size, rows: Size) {
  match preview {
    :no_room => ui.text(no_preview)
    :cant_come_back => ui.text("This generation can't come back", style: highlighted)
    :revived(font) => {
      ancestor = state.breeder.history[at.selected].font
      title = "Generation {at.selected + 1}{caveat(font, ancestor, state.breeder.locks)}"
      page = preview_page(state.text else sheets.sample, at, text_area(columns, rows))
      show_specimen(title, font, Sheet { page }, columns, rows)
    }
  }
}

fn preview_page(text: Str, at: Browsing, area: TextArea) -> Page {
  pages.page(text, pages.page_holding(text, at.place, area) + at.pages_turned, area)
}

fn caveat(revived: Alphabet, ancestor: Alphabet, locks: Locks) -> Str {
  if revived.matches(ancestor) { return "" }
  is_lock_in_way = Trait.all.any(
    which => locks.has(which) and revived.genome.get(which) != ancestor.genome.get(which)
  )
  if is_lock_in_way { ", adjusted to your locks" } else { ", adjusted to your kept characters" }
}

// Returns the one that's selected, which the list moves by its own keys.
fn list_generations(breeder: Breeder, was_selected: Size) -> Size {
  // The kept characters take one of the list's rows, so that the preview fits wherever it did
  // without them.
  kept = breeder.favorite.kept
  rows = if kept.is_empty() { history_rows } else { history_rows - 1 }
  selected = ui.list("history", breeder.history.size, was_selected, height: :fixed(rows), i => {
    trait_row("{i + 1}", breeder.history[i].font.genome, breeder.favorite.genome)
  })

  if not kept.is_empty() { kept_line(kept) }
  selected
}

fn take_keys(edit state: App, index: Size, preview: Preview) {
  proved require if preview is :revived(font) { state.breeder.is_revival(index, font) }
  claim state.bookmark.is_on_extra_page
    == ((old state).bookmark.is_on_extra_page and App.go_back never called)

  if edit state.mode is :browsing(now) and ui.is_pressed(:char(' ')) { now.pages_turned += 1 }
  if preview is :revived(font) and ui.is_pressed(:enter) { state.go_back(index, font) }
  if ui.is_pressed(:escape) or ui.is_pressed(:char('h')) { state.mode = :choosing }
}
