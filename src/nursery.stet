// Grows the candidates of a search. Locks can leave thousands of illegible genomes ahead of the
// first legible one, which is too many to draw again for every key.
import ./alphabet { Alphabet }
import ./genome { Genome }

pub type Nursery { illegible: Set<Genome> }
  // It never writes off an alphabet that could be offered.
  claim every font: Alphabet { not @illegible.has(font.genome) }

pub fn Nursery.new() -> Nursery { Nursery { illegible: Set() } }

// Returns none if the genome is illegible.
pub fn Nursery.grow(edit self, genome: Genome) -> Alphabet? {
  proved require genome.is_on_scale()
  claim if result is some(grown) { grown.genome == genome }
  claim every font: Alphabet {
    if font.genome == genome { result == font }
  }

  if @illegible.has(genome) { return none }
  Alphabet.grow(genome) catch alphabet.Flaw(_) {
    @illegible.add(genome)
    return none
  }
}
