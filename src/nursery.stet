// Grows the candidates of a search. Locks can leave thousands of illegible genomes ahead of the
// first legible one, which is too many to draw again for every key.
import ./alphabet { Alphabet, Flaw }
import ./genome { Genome }
import ./kept { Kept }

// It only remembers flaws in what the traits draw, so they outlast a keep or a release.
pub type Nursery { flaws: Map<Genome, Flaw> }
  // It never writes off an alphabet that could be offered.
  claim every font: Alphabet {
    if @flaws.get(font.genome) is some(flaw) { flaw.involves(font.kept) }
  }

pub fn Nursery.new() -> Nursery { Nursery { flaws: Map() } }

// Returns none if the genome is illegible with these characters kept.
pub fn Nursery.grow(edit self, genome: Genome, kept: Kept) -> Alphabet? {
  proved require genome.is_on_scale()
  claim if result is some(grown) { grown.genome == genome and grown.kept == kept }
  claim every font: Alphabet {
    if font.genome == genome and font.kept == kept { result == font }
  }

  if @is_written_off(genome, kept) { return none }
  Alphabet.grow(genome, kept) catch flaw {
    if not flaw.involves(kept) { @flaws[genome] = flaw }
    return none
  }
}

// Whether it already knows that the genome is illegible with these characters kept.
pub fn Nursery.is_written_off(self, genome: Genome, kept: Kept) -> Bool {
  @flaws.get(genome) is some(flaw) and not flaw.involves(kept)
}
