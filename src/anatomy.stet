// Measures the features by which a reader knows a character.
import ./glyph { Glyph, baseline_row, cell_height, ink_width }

const sides = [(1, 0), (-1, 0), (0, 1), (0, -1)]

// Counts the spaces that ink encloses, of which o has one and 8 has two.
pub fn counters(drawn: Glyph) -> Int {
  var filled = copy drawn, count = 0
  for row in 0..cell_height {
    for column in 0..ink_width {
      if not filled.rows[row][column] and not flood(edit filled, column, row) { count += 1 }
    }
  }

  count
}

// Fills a blank area with ink, and returns whether it was open to the outside.
fn flood(edit drawn: Glyph, first_column: Int, first_row: Int) -> Bool {
  var pending: List<(Int, Int)> = [(first_column, first_row)]
  var is_open = false
  while pending.pop() is some((column, row)) {
    if not (0 <= row < cell_height and 0 <= column < ink_width) {
      is_open = true
    } else if not drawn.rows[row][column] {
      drawn.rows[row][column] = true
      for (across, down) in sides { pending.push((column + across, row + down)) }
    }
  }

  is_open
}

// Returns the most separate strokes that one column crosses, which is three in an e.
pub fn stacked_strokes(drawn: Glyph) -> Int {
  var most = 0
  for column in 0..ink_width {
    var count = 0
    for row in 0..cell_height {
      if drawn.has_ink(column, row) and not drawn.has_ink(column, row - 1) { count += 1 }
    }

    most = max(most, count)
  }

  most
}

// How many pixels differ, once `b` has been moved `shift` columns to the right. The columns go nine
// past each side, so ink that's moved out of the cell still counts. At nine the two glyphs are
// clear of each other, so there's no need to move one further.
pub spec fn pixels_apart(a: Glyph, b: Glyph, shift: Int) -> Int {
  opaque

  claim if a == b and shift == 0 { result == 0 }

  range_list(0, cell_height).sum(row => pixels_apart_in_row(a, b, shift, row))
}

spec fn pixels_apart_in_row(a: Glyph, b: Glyph, shift: Int, row: Int) -> Int {
  range_list(-9, ink_width + 9)
    .count(column => a.is_inked(column, row) != b.is_inked(column - shift, row))
}

// Each of a glyph's rows as bits. An alphabet has 630 pairs to compare, which is too slow to do a
// pixel at a time.
pub type Silhouette { rows: [u16; cell_height], ink: Int, pub readonly drawn: ProofOnly<Glyph> }
  claim every row in 0..cell_height { is_packed(@rows[row], @drawn.rows[row]) }
  claim @ink == @rows.sum(bits => Int(bits).count_ones())

spec fn is_packed(bits: u16, pixels: [Bool]) -> Bool {
  every column in 0..16 {
    has_bit(bits, column) == (column < pixels.size and pixels[column])
  }
}

pub fn silhouette(drawn: Glyph) -> Silhouette {
  claim result.drawn == drawn

  var rows = [u16(0); cell_height]
  for row, pixels in drawn.rows { rows[row] = packed(pixels) }
  Silhouette { rows, ink: rows.sum(bits => Int(bits).count_ones()), drawn: proof_only(drawn) }
}

pub fn packed(pixels: [Bool; ink_width]) -> u16 {
  claim is_packed(result, pixels)

  var bits: u16 = 0
  for column, is_ink in pixels {
    if is_ink { bits |= u16(1) << column }
  }

  bits
}

// Whether at least this many pixels tell two glyphs apart.
pub fn has_contrast(a: Silhouette, b: Silhouette, pixels: Int) -> Bool {
  claim result == every shift in -9..=9 { pixels_apart(a.drawn, b.drawn, shift) >= pixels }

  // No move makes up for a difference in ink, and that settles most pairs.
  prove every shift in -9..=9 {
    pixels_apart(a.drawn, b.drawn, shift) >= (a.ink - b.ink).abs()
  } by {
    extra_ink_differs(a, b, shift)
  }

  (a.ink - b.ink).abs() >= pixels or contrast(a, b) >= pixels
}

proof fn extra_ink_differs(a: Silhouette, b: Silhouette, shift: Int) {
  require -9 <= shift <= 9
  claim pixels_apart(a.drawn, b.drawn, shift) >= (a.ink - b.ink).abs()

  prove every row in 0..cell_height {
    pixels_apart_in_row(a.drawn, b.drawn, shift, row)
      >= (Int(a.rows[row]).count_ones() - Int(b.rows[row]).count_ones()).abs()
  } by {
    bits_are_pixels(a.rows[row], b.rows[row], a.drawn, b.drawn, shift, row)
  }
}

// Counts the pixels that tell two glyphs apart. A reader doesn't notice that a character sits to
// one side, so this takes their closest overlap.
fn contrast(a: Silhouette, b: Silhouette) -> Int {
  claim if a.drawn == b.drawn { result == 0 }
  claim every shift in -9..=9 { result <= pixels_apart(a.drawn, b.drawn, shift) }
  claim any shift in -9..=9 { result == pixels_apart(a.drawn, b.drawn, shift) }

  var least = difference(a, b, -ink_width)
  for shift in 1 - ink_width..ink_width + 1 {
    invariant every tried in -9..shift { least <= pixels_apart(a.drawn, b.drawn, tried) }
    invariant least >= 0
    invariant any tried in -9..shift { least == pixels_apart(a.drawn, b.drawn, tried) }

    least = min(least, difference(a, b, shift))
  }

  least
}

fn difference(a: Silhouette, b: Silhouette, shift: Int) -> Int {
  require -9 <= shift <= 9
  claim result == pixels_apart(a.drawn, b.drawn, shift)

  var count = 0
  for row in 0..cell_height {
    proof bits_are_pixels(a.rows[row], b.rows[row], a.drawn, b.drawn, shift, row)
    count += differing_bits(a.rows[row], b.rows[row], shift)
  }

  count
}

fn differing_bits(a: u16, b: u16, shift: Int) -> Int {
  require -9 <= shift <= 9
  claim if a < 512 and b < 512 {
    result == range_list(-9, ink_width + 9)
      .count(column => has_bit(a, column) != has_bit(b, column - shift))
  }

  claim if a < 512 and b < 512 { result >= (Int(a).count_ones() - Int(b).count_ones()).abs() }

  // Only ever shifting bits up means that ink which leaves the cell still counts.
  ((Int(a) << max(-shift, 0)) ^ (Int(b) << max(shift, 0))).count_ones()
}

proof fn bits_are_pixels(x: u16, y: u16, a: Glyph, b: Glyph, shift: Int, row: Int) {
  require -9 <= shift <= 9,
    0 <= row < cell_height,
    is_packed(x, a.rows[row]),
    is_packed(y, b.rows[row])
  claim differing_bits(x, y, shift) == pixels_apart_in_row(a, b, shift, row)

  // Neither has a bit beyond the glyph's nine columns.
  prove x < 512
  prove y < 512
  prove every column in -18..27 { has_bit(x, column) == a.is_inked(column, row) }
}

// Row 12 or 13, counting from 1, has a blank with ink on both sides of it.
pub spec fn has_gap_between_legs(drawn: Glyph) -> Bool {
  any row in 11..13 {
    any gap in 0..9 {
      not drawn.is_inked(gap, row)
        and (any left in 0..gap { drawn.is_inked(left, row) })
        and any right in gap + 1..9 { drawn.is_inked(right, row) }
    }
  }
}

// Legs that run together needn't enclose anything, so counting counters doesn't find them.
fn has_solid_base(drawn: Glyph) -> Bool {
  claim result != has_gap_between_legs(drawn)

  not has_gap(drawn.rows[baseline_row - 1]) and not has_gap(drawn.rows[baseline_row])
}

fn has_gap(pixels: [Bool; ink_width]) -> Bool {
  first = pixels.find(true) else return false
  last = pixels.find_last_where(is_ink => is_ink) else return false
  pixels[first..last].has(false)
}

// Heavy strokes can fill a counter or run together, and serifs can close a gap that should be open.
pub fn is_clogged(char: Char, drawn: Glyph) -> Bool {
  (fewest, most) = allowed_counters(char)
  not (fewest <= counters(drawn) <= most)
    or stacked_strokes(drawn) < bars(char)
    or (has_legs(char) and has_solid_base(drawn))
}

fn has_legs(char: Char) -> Bool { char is 'h' | 'k' | 'm' | 'n' | 'x' }

table allowed_counters(char: Char) -> (Int, Int) {
  'a' or 'b' or 'd' or 'e' or 'g' or 'o' or 'p' or 'q' or '6' or '9' => (1, 1)
  '0'  => (1, 2)  // It has a dot or a slash.
  '8'  => (2, 2)
  else => (0, 0)
}

table bars(char: Char) -> Int {
  'e' or 'g' or 's' or 'z' or '2' or '3' or '5' or '6' or '8' or '9' => 3
  else => 1
}
