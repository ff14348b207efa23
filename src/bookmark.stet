// Where A and B are in the text.
import ./sheets { Sheet, Sheets }

// An extra page isn't counted in `page`, since it comes and goes with B, and a pick mustn't turn to
// another part of the text.
pub type Bookmark { pub readonly page: Size = 0, pub readonly is_on_extra_page: Bool = false }

pub fn Bookmark.new() -> Bookmark { Bookmark {} }

// Chooses between the sheets of its page.
pub fn Bookmark.sheet(self, sheets: Sheets) -> Sheet {
  if @is_on_extra_page and sheets.extra is some(extra) { extra } else { sheets.first }
}

// Goes on to this page's extra page, if that's still to come, and otherwise to the next page.
pub fn Bookmark.turn(edit self, has_extra_page: Bool) {
  @is_on_extra_page = has_extra_page and not @is_on_extra_page
  if not @is_on_extra_page { @page += 1 }
}

pub fn Bookmark.leave_extra_page(edit self) { @is_on_extra_page = false }
