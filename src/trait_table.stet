// The table of settings under the specimens, and the list of kept characters.
import extra/term_ui as ui
import extra/tui { Style }
import ./genome { Genome, Locks, Trait }
import ./kept { Kept }
import ./styles { highlighted, muted }

const locked = Style { color: :magenta, reverse: true }
const row_name_width = 4

fn column_width(which: Trait) -> Size {
  var width = which.name.size + 2
  for label in which.labels { width = max(width, label.size) }
  width
}

// Each heading has its key. A lock shows as a star too, for terminals without color.
pub fn trait_headings(locks: Locks) {
  ui.row(gap: 1, () => {
    ui.label("", width: :fixed(row_name_width))
    for i, which in Trait.all {
      (mark, style) = if locks.has(which) { ("*", locked) } else { (" ", muted) }
      ui.label("{i + 1}{mark}{which.name}", style: style, width: :fixed(column_width(which)))
    }
  })
}

// Highlights the settings that differ from the favorite's.
pub fn trait_row(name: Str, traits: Genome, favorite: Genome) {
  ui.row(gap: 1, () => {
    ui.label(name, width: :fixed(row_name_width))
    for which in Trait.all {
      style = if traits.get(which) == favorite.get(which) { Style {} } else { highlighted }
      ui.label(traits.label(which), style: style, width: :fixed(column_width(which)))
    }
  })
}

pub fn kept_line(kept: Kept) {
  ui.label("kept: {kept.names()}", style: Style { color: :magenta })
}
