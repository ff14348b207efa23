// The history's screen: a preview of one generation, above a list of them all.
import extra/term_ui as ui
import ./alphabet { Alphabet }
import ./app { App, Browsing }
import ./genome { Locks, Trait }
import ./pages
import ./sheets { Sheet }
import ./specimen { min_specimen_columns, min_specimen_rows, show_specimen, text_area }
import ./styles { highlighted, muted }
import ./trait_table { kept_line, trait_headings, trait_row }

const history_rows = 4
const no_preview = "Enlarge the terminal to see this generation."

pub fn show(edit state: App, at: Browsing) {
  // The preview never shows any alphabet but the one that Enter brings back.
  claim before App.go_back(_, chosen, ancestor) {
    chosen == at.selected and every show_specimen(_, font, _, _, _) returned _ { font == ancestor }
  }

  // Enter is only taken while that preview is laid out, with room for a line of text.
  claim before App.go_back(_, _, ancestor) {
    any show_specimen(_, font, _, _, height) returned _ { font == ancestor and height >= 9 }
  }

  // A and B stay on their page, except that going back leaves its extra page, as a pick does.
  claim state.bookmark.page == (old state).bookmark.page
  claim state.bookmark.is_on_extra_page
    == ((old state).bookmark.is_on_extra_page and App.go_back never called)

  index = at.selected
  revived = state.revived(index)
  history = state.breeder.history
  var is_previewed = false, preview_rows = 0
  ui.with_size((columns, rows) => {
    preview_rows = rows
    if columns < min_specimen_columns or rows < min_specimen_rows { return ui.text(no_preview) }

    font = revived else return ui.text("This generation can't come back", style: highlighted)
    title = "Generation {index + 1}{caveat(font, history[index].font, state.breeder.locks)}"
    area = text_area(columns, rows)
    text = state.text else sheets.sample
    number = pages.page_holding(text, at.place, area) + at.pages_turned
    page = pages.page(text, number, area)
    show_specimen(title, font, Sheet { page }, columns, rows)
    is_previewed = true
  })

  // If the list leaves no row for that message, it takes the headings' place.
  if preview_rows == 0 { ui.label(no_preview) } else { trait_headings(state.breeder.locks) }

  // The kept characters take one of the list's rows, so that the preview fits wherever it did
  // without them.
  kept = state.breeder.favorite.kept
  list_rows = if kept.is_empty() { history_rows } else { history_rows - 1 }
  selected = ui.list("history", history.size, index, height: :fixed(list_rows), i => {
    trait_row("{i + 1}", history[i].font.genome, state.breeder.favorite.genome)
  })

  if not kept.is_empty() { kept_line(kept) }
  if edit state.mode is :browsing(now) {
    now.selected = selected
    if ui.is_pressed(:char(' ')) { now.pages_turned += 1 }
  }

  if is_previewed and revived is some(font) and ui.is_pressed(:enter) { state.go_back(index, font) }
  if ui.is_pressed(:escape) or ui.is_pressed(:char('h')) { state.mode = :choosing }
  ui.label("↑ ↓ choose   enter go back to it   esc cancel   space more text", style: muted)
}

fn caveat(revived: Alphabet, ancestor: Alphabet, locks: Locks) -> Str {
  if revived.matches(ancestor) { return "" }
  is_lock_in_way = Trait.all.any(
    which => locks.has(which) and revived.genome.get(which) != ancestor.genome.get(which)
  )
  if is_lock_in_way { ", adjusted to your locks" } else { ", adjusted to your kept characters" }
}
