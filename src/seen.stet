// When each variation last came up for a pick. Settings that show the same pixels count as one.
import ./alphabet { Alphabet }
import ./anatomy
import ./genome { Genome }
import ./kept { Kept }

pub type Seen {
  picks: Int = 0,
  // For each variation that has come up, the number of the last pick that it took part in.
  last_picks: List<Int> = [],
  // Each variation's place in `last_picks`.
  by_pixels: Map<List<u16>, Size> = Map(),
  // The same for the genomes that are known to show one, so that no search draws them again.
  by_genome: Map<Genome, Size> = Map(),
  // `by_genome` only holds with these characters kept.
  kept: Kept,
}

pub fn Seen.new() -> Seen { Seen { kept: Kept.new() } }

pub fn Seen.record_pick(edit self, a: Alphabet, b: Alphabet) {
  @picks += 1
  for shown in [pixels(a), pixels(b)] {
    place = @by_pixels.get_or_insert(shown, @last_picks.size)
    @last_picks.grow_to(place + 1, 0)
    @last_picks[place] = @picks
  }
}

// A search calls this first, and then only asks about alphabets with these characters kept.
pub fn Seen.start_search(edit self, kept: Kept) {
  if kept != @kept { (@kept, @by_genome) = (kept, Map()) }
}

// Returns 0 if these pixels have never come up.
pub fn Seen.last_pick(edit self, font: Alphabet) -> Int {
  place = @by_pixels.get(pixels(font)) else return 0
  @by_genome[font.genome] = place
  @last_picks[place]
}

// Returns none if it can't tell without drawing the alphabet.
pub fn Seen.known_last_pick(self, genome: Genome) -> Int? {
  @last_picks[try @by_genome.get(genome)]
}

fn pixels(font: Alphabet) -> List<u16> {
  font.glyphs.flat_map(drawn => drawn.rows.map(row => anatomy.packed(row)))
}
