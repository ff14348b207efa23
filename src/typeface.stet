// What each trait means in pixels.
import ./anatomy
import ./genome { Genome }
import ./glyph { Glyph, Point }
import ./pen { Pen, Serifs }
import ./skeleton { Forms, Guides }

// The closest that the left and right guides can be.
const min_span = 4

const corners = [(0, 0), (1, 1), (2, 2), (2, 3)]

// A character that's too wide or clogged is condensed, and then has its serifs trimmed, as m and w
// do in many fixed-width fonts. Returns none if it still can't be drawn clearly in the cell.
pub fn draw(genome: Genome, char: Char) -> Glyph? {
  // The glyph is one whole drawing of the character, since `Glyph.fit` never crops.
  claim if result is some(drawn) {
    any serifs in Serifs.all {
      any span in spans_to_try(genome, char) { Glyph.fit(ink(genome, char, span, serifs)) == drawn }
    }
  }

  claim if result is some(drawn) { not anatomy.is_clogged(char, drawn) }
  claim if result is some(drawn) and char is 'h' | 'k' | 'm' | 'n' | 'x' {
    anatomy.has_gap_between_legs(drawn)
  }

  // It only gives up if every one of those drawings is too large or clogged.
  claim every serifs in Serifs.all[..genome.get(:serifs) + 1] {
    every span in spans_to_try(genome, char) {
      if Glyph.fit(ink(genome, char, span, serifs)) is some(fitted) {
        result is not none or anatomy.is_clogged(char, fitted)
      }
    }
  }

  for serifs in reverse Serifs.all[..genome.get(:serifs) + 1] {
    for span in spans_to_try(genome, char) {
      fitted = Glyph.fit(ink(genome, char, span, serifs)) else continue
      if not anatomy.is_clogged(char, fitted) { return fitted }
    }
  }

  none
}

fn ink(genome: Genome, char: Char, span: Int, serifs: Serifs) -> List<Point> {
  guides = guides_for(genome, span)
  is_crowded = char is 'a' | 'e' | 's' | 'z' and x_height(genome) < 8
  pen = Pen {
    nib_width: stem_width(genome, char, span),
    nib_height: bar_height(genome),
    corner: corners[genome.get(:round)],
    serifs,
    hairline_at: if is_crowded { guides.waist() } else { none },
  }

  strokes = skeleton.strokes(char, guides, Forms.all[genome.get(:forms)])
  upright = pen.draw(strokes)

  // A heavy m or w has no room to slant.
  stays_upright = char is 'm' | 'w' and pen.nib_width > 1
  if stays_upright { upright } else { slanted(genome, upright) }
}

fn x_height(genome: Genome) -> Int { 6 + genome.get(:height) }
fn ascender_height(genome: Genome) -> Int { x_height(genome) + 2 + genome.get(:reach) }
fn digit_height(genome: Genome) -> Int { min(ascender_height(genome), x_height(genome) + 3) }
fn bar_height(genome: Genome) -> Int { 1 + genome.get(:bars) }

// The heaviest stems would leave no room for what m, w and 0 have between them.
fn stem_width(genome: Genome, char: Char, span: Int) -> Int {
  width = 1 + genome.get(:weight)
  match char {
    'm' | 'w' => min(width, 2)
    '0' => min(width, span - 3)
    else => width
  }
}

// Lists the distances between the left and right guides, widest first.
fn spans_to_try(genome: Genome, char: Char) -> List<Int> {
  width = genome.get(:width)
  if char == '0' and width == 0 and genome.get(:weight) > 0 { return [min_span + 1, min_span] }
  if char is not 'm' | 'w' { return List.filled_by(width + 1, i => min_span + width - i) }

  // Three stems need an even span, with room for two gaps.
  if genome.get(:weight) > 0 { [6] } else if width == 0 { [4] } else { [6, 4] }
}

fn guides_for(genome: Genome, span: Int) -> Guides {
  Guides {
    right: span,
    mean: x_height(genome) - bar_height(genome),
    top: ascender_height(genome) - bar_height(genome),
    figure: digit_height(genome) - bar_height(genome),
    low: if genome.get(:reach) == 0 { -1 - bar_height(genome) } else { -3 },
    dot: x_height(genome) + 1,
  }
}

fn slanted(genome: Genome, upright: [Point]) -> List<Point> {
  var sheared = List<Point>()
  for (x, y) in upright {
    sheared.push((x + lean(genome, y), y))

    // A thin diagonal would be torn apart where the row above it moves further than its own.
    is_torn = lean(genome, y + 1) > lean(genome, y)
      and upright.has((x + 1, y + 1))
      and not upright.has((x, y + 1))
    if is_torn { sheared.push((x + lean(genome, y) + 1, y)) }
  }

  sheared
}

// Returns how far a row moves to the right. A leaning letter has one step, at its waist, and an
// italic one has a step every half of the x-height.
fn lean(genome: Genome, y: Int) -> Int {
  band = (2 * y).floor_div(x_height(genome))
  match genome.get(:slant) {
    0 => 0
    1 => if band > 0 { 1 } else { 0 }
    else => band
  }
}
