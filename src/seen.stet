// When each variation last came up for a pick. Settings that show the same pixels count as one.
import ./alphabet { Alphabet }
import ./anatomy
import ./genome { Genome }
import ./glyph { Glyph, cell_height }
import ./kept { Kept }

pub type Seen {
  picks: Int = 0,
  // For each variation that has come up, the number of the last pick that it took part in.
  last_picks: List<Int> = [],
  // Each variation's place in `last_picks`.
  by_pixels: Map<List<u16>, Size> = Map(),
  // The same for the genomes that are known to show one, so that no search draws them again.
  by_genome: Map<Genome, Size> = Map(),
  // `by_genome` only holds with these characters kept.
  kept: Kept,
}

pub fn Seen.new() -> Seen { Seen { kept: Kept.new() } }

pub fn Seen.record_pick(edit self, a: Alphabet, b: Alphabet) {
  @picks += 1
  for shown in [pixels(a.glyphs), pixels(b.glyphs)] {
    place = @by_pixels.get_or_insert(shown, @last_picks.size)
    @last_picks.grow_to(place + 1, 0)
    @last_picks[place] = @picks
  }
}

// A search calls this first, and then only asks about alphabets with these characters kept.
pub fn Seen.start_search(edit self, kept: Kept) {
  if kept != @kept { (@kept, @by_genome) = (kept, Map()) }
}

// Returns 0 if these pixels have never come up.
pub fn Seen.last_pick(edit self, font: Alphabet) -> Int { @look_up(font.genome, font.glyphs) }

// The same, or none if it would be about as quick to grow the alphabet. With most characters kept,
// thousands of genomes may show pixels that have come up, which is too many to inspect for one key.
pub fn Seen.quick_last_pick(edit self, genome: Genome) -> Int? {
  if @by_genome.get(genome) is some(place) { return @last_picks[place] }
  if not @kept.is_most() { return none }

  glyphs = alphabet.draw_all(genome, @kept) catch alphabet.Flaw(_) { return none }
  @look_up(genome, glyphs)
}

fn Seen.look_up(edit self, genome: Genome, glyphs: [Glyph]) -> Int {
  place = @by_pixels.get(pixels(glyphs)) else return 0
  @by_genome[genome] = place
  @last_picks[place]
}

fn pixels(glyphs: [Glyph]) -> List<u16> {
  List.filled_by(
    glyphs.size * cell_height,
    i => anatomy.packed(glyphs[i / cell_height].rows[i % cell_height]),
  )
}
