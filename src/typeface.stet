// What each trait means in pixels.
import ./genome { Genome }
import ./glyph { Glyph, Point }
import ./pen { Pen, Serifs }
import ./skeleton { Forms, Guides }

// The closest that the left and right guides can be.
const min_span = 4

const corners = [(0, 0), (1, 1), (2, 2), (2, 3)]

// A character that's too wide is condensed, and as a last resort it loses its serifs, as m and w do
// in many fixed-width fonts. Returns none if it still can't fit the cell.
pub fn draw(genome: Genome, char: Char) -> Glyph? {
  for serifs in [Serifs.all[genome.get(:serifs)], Serifs.sans] {
    for span in spans_to_try(genome, char) {
      if Glyph.fit(ink(genome, char, span, serifs)) is some(fitted) { return fitted }
    }
  }

  none
}

fn ink(genome: Genome, char: Char, span: Int, serifs: Serifs) -> List<Point> {
  guides = guides_for(genome, span)
  is_crowded = char is 'a' | 'e' | 's' and x_height(genome) < 8
  pen = Pen {
    nib_width: stem_width(genome, char),
    nib_height: bar_height(genome),
    corner: corners[genome.get(:round)],
    serifs,
    hairline_at: if is_crowded { guides.waist() } else { none },
  }

  strokes = skeleton.strokes(char, guides, Forms.all[genome.get(:forms)])
  pen.draw(strokes).map(point => slanted(genome, point))
}

fn x_height(genome: Genome) -> Int { 6 + genome.get(:height) }
fn ascender_height(genome: Genome) -> Int { x_height(genome) + 2 + genome.get(:reach) }
fn digit_height(genome: Genome) -> Int { min(ascender_height(genome), x_height(genome) + 3) }
fn bar_height(genome: Genome) -> Int { 1 + genome.get(:bars) }

// The heaviest stems would leave no room for what m, w and 0 have between them.
fn stem_width(genome: Genome, char: Char) -> Int {
  width = 1 + genome.get(:weight)
  if char is 'm' | 'w' | '0' { min(width, 2) } else { width }
}

// Lists the distances between the left and right guides, widest first.
fn spans_to_try(genome: Genome, char: Char) -> List<Int> {
  width = genome.get(:width)
  if char is not 'm' | 'w' { return List.filled_by(width + 1, i => min_span + width - i) }

  // Three stems need an even span, with room for two gaps.
  if stem_width(genome, char) > 1 { [6] } else if width == 0 { [4] } else { [6, 4] }
}

fn guides_for(genome: Genome, span: Int) -> Guides {
  Guides {
    right: span,
    mean: x_height(genome) - bar_height(genome),
    top: ascender_height(genome) - bar_height(genome),
    figure: digit_height(genome) - bar_height(genome),
    low: if genome.get(:reach) == 0 { -1 - bar_height(genome) } else { -3 },
    dot: x_height(genome) + 1,
  }
}

// Shears the drawing in even bands, of which a short letter has one, two or three.
fn slanted(genome: Genome, point: Point) -> Point {
  (x, y) = point
  slant = genome.get(:slant)
  if slant == 0 { point } else { (x + (y * (slant + 1)).floor_div(x_height(genome)), y) }
}
