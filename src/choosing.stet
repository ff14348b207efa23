// The main screen, where she chooses between A and B.
import extra/term_ui as ui
import ./app { App }
import ./breeder { Breeder }
import ./pages { TextArea }
import ./sheets { Sheets }
import ./specimen { min_specimen_columns, min_specimen_rows, show_specimen, text_area }
import ./styles { muted }
import ./trait_table { kept_line, trait_headings, trait_row }

pub fn show(edit state: App) {
  // A pick is only taken while both specimens are shown, with a character in which they differ.
  claim before Breeder.pick(pair, _) {
    any show_specimen(_, font, shown, width, height) returned _ {
      font == pair.favorite
        and width >= 20
        and height >= 9
        and shown.fits(TextArea { cells: width / 10, line_count: (height - 1) / 8 })
        and shown.tells_apart(pair.favorite, pair.challenger)
        and show_specimen(font: pair.challenger, sheet: shown, columns: width, rows: height) called
    }
  }

  a = state.breeder.favorite
  b = state.breeder.challenger
  var place = 0
  ui.with_size((columns, rows) => {
    lists_kept = not a.kept.is_empty() and rows > 2 * min_specimen_rows
    height = if lists_kept { (rows - 1) / 2 } else { rows / 2 }

    // Even with no room for them, the history needs a page of A's and B's to open at.
    area = text_area(max(columns, min_specimen_columns), max(height, min_specimen_rows))
    current = current_sheets(state, area)
    sheet = state.bookmark.sheet(current)
    place = sheet.page.start

    has_room = columns >= min_specimen_columns and rows >= 2 * min_specimen_rows
    if ui.is_pressed(:char(' ')) { state.turn_page(has_room and current.extra is not none) }

    // She can't pick here, since a cropped pair might look the same.
    if not has_room {
      return ui.text("Enlarge the terminal to see both specimens.")
    }

    show_specimen("A  your favorite", a, sheet, columns, height)
    show_specimen("B  a variation", b, sheet, columns, height)
    if lists_kept { kept_line(a.kept) }
    (picks_a, picks_b) = (ui.is_pressed(:char('a')), ui.is_pressed(:char('b')))
    if picks_a or picks_b {
      state.pick(if picks_a { :favorite } else { :challenger })
    }
  })

  trait_headings(state.breeder.locks)
  trait_row("A", a.genome, a.genome)
  trait_row("B", b.genome, a.genome)
  if ui.is_pressed(:char('k')) { state.mode = :asking_character }
  if ui.is_pressed(:char('t')) { state.mode = :typing("") }
  if ui.is_pressed(:char('w')) { state.go_wild() }
  if ui.is_pressed(:char('h')) { state.open_history(place) }
  if ui.is_pressed(:char('s')) { state.save() }
  ui.label(
    "a b pick  1-9 lock  k keep  h back  w wild  t text  space more  s save A  q quit",
    style: muted,
  )
}

// Lays out the page that A and B are on.
fn current_sheets(state: App, area: TextArea) -> Sheets {
  require area.cells >= 2
  claim every sheet in result.list() { sheet.fits(area) }
  claim every sheet in result.list() {
    sheet.tells_apart(state.breeder.favorite, state.breeder.challenger)
  }

  a = state.breeder.favorite
  b = state.breeder.challenger
  match state.text {
    some(text) => sheets.own_sheets(pages.page(text, state.bookmark.page, area), a, b, area)
    none => Sheets { first: sheets.sample_sheet(state.bookmark.page, a, b, area) }
  }
}
