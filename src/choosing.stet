// The main screen, where she chooses between A and B.
import extra/term_ui as ui
import ./app { App }
import ./breeder { Breeder }
import ./pages { TextArea }
import ./sheets { Sheet, Sheets }
import ./specimen { min_specimen_columns, min_specimen_rows, show_specimen, text_area }
import ./styles { muted }
import ./taste { Choice }
import ./trait_table { kept_line, trait_headings, trait_row }

// The top line, the table's three rows and the line of help.
const other_rows = 5

// What A and B show in a terminal of one size.
type Layout {
  has_room: Bool,
  lists_kept: Bool,
  columns: Size,
  // What A, B and the list of kept characters have between them.
  rows: Size,
  specimen_rows: Size,
  sheet: Sheet,
  has_extra_page: Bool,
}

// `columns` and `rows` are the whole terminal's.
pub fn show(edit state: App, columns: Size, rows: Size) {
  // A pick is only taken while both specimens are shown, with a character in which they differ.
  claim before Breeder.pick(pair, _) {
    any show_specimen(_, font, shown, width, height) returned _ {
      font == pair.favorite
        and width >= 20
        and height >= 9
        and shown.fits(TextArea { cells: width / 10, line_count: (height - 1) / 8 })
        and shown.tells_apart(pair.favorite, pair.challenger)
        and show_specimen(font: pair.challenger, sheet: shown, columns: width, rows: height) called
    }
  }

  layout = lay_out(state, columns, max(rows - other_rows, 0))
  draw(state.breeder, layout)
  take_keys(edit state, layout)
}

fn lay_out(state: App, columns: Size, rows: Size) -> Layout {
  has_room = columns >= min_specimen_columns and rows >= 2 * min_specimen_rows
  lists_kept = not state.breeder.favorite.kept.is_empty() and rows > 2 * min_specimen_rows
  specimen_rows = if lists_kept { (rows - 1) / 2 } else { rows / 2 }

  // Even with no room for them, the history needs a page of A's and B's to open at.
  area = text_area(max(columns, min_specimen_columns), max(specimen_rows, min_specimen_rows))
  current = current_sheets(state, area)
  Layout {
    has_room,
    lists_kept,
    columns,
    rows,
    specimen_rows,
    sheet: state.bookmark.sheet(current),
    has_extra_page: has_room and current.extra is not none,
  }
}

// Lays out the page that A and B are on.
fn current_sheets(state: App, area: TextArea) -> Sheets {
  require area.cells >= 2
  claim every sheet in result.list() { sheet.fits(area) }
  claim every sheet in result.list() {
    sheet.tells_apart(state.breeder.favorite, state.breeder.challenger)
  }

  a = state.breeder.favorite
  b = state.breeder.challenger
  match state.text {
    some(text) => sheets.own_sheets(pages.page(text, state.bookmark.page, area), a, b, area)
    none => Sheets { first: sheets.sample_sheet(state.bookmark.page, a, b, area) }
  }
}

fn draw(pair: Breeder, layout: Layout) {
  a = pair.favorite
  b = pair.challenger
  ui.column(height: :fixed(layout.rows), () => {
    if not layout.has_room {
      return ui.text("Enlarge the terminal to see both specimens.")
    }

    show_specimen("A  your favorite", a, layout.sheet, layout.columns, layout.specimen_rows)
    show_specimen("B  a variation", b, layout.sheet, layout.columns, layout.specimen_rows)
    if layout.lists_kept { kept_line(a.kept) }
  })

  trait_headings(pair.locks)
  trait_row("A", a.genome, a.genome)
  trait_row("B", b.genome, a.genome)
  ui.label(
    "a b pick  1-9 lock  k keep  h back  w wild  t text  space more  s save A  q quit",
    style: muted,
  )
}

fn take_keys(edit state: App, layout: Layout) {
  // She can't pick without room, since a cropped pair might look the same.
  if layout.has_room and picked() is some(choice) { state.pick(choice) }
  if ui.is_pressed(:char(' ')) { state.turn_page(layout.has_extra_page) }
  if ui.is_pressed(:char('k')) { state.mode = :asking_character }
  if ui.is_pressed(:char('t')) { state.mode = :typing("") }
  if ui.is_pressed(:char('w')) { state.go_wild() }
  if ui.is_pressed(:char('h')) { state.open_history(layout.sheet.page.start) }
  if ui.is_pressed(:char('s')) { state.save() }
}

fn picked() -> Choice? {
  if ui.is_pressed(:char('a')) { return :favorite }
  if ui.is_pressed(:char('b')) { return :challenger }
  none
}
