// The two alphabets on offer, and what the designer can do with them.
import random { Rng }
import ./alphabet { Alphabet }
import ./genome { Genome, Locks }
import ./search
import ./taste { Choice, Taste }

pub type Breeder {
  pub readonly favorite: Alphabet,
  pub readonly challenger: Alphabet,
  pub readonly taste: Taste,
  picks: Int = 0,
  // The number of the last pick that each genome took part in.
  last_shown: Map<Genome, Int>,
  rng: Rng,
}
  // The two alphabets differ in their pixels, and not just in their traits.
  claim @favorite.glyphs != @challenger.glyphs

pub fn Breeder.new(seed: u64) -> Breeder {
  var rng = random.new(seed)
  favorite = Alphabet.grow(genome.plain) catch _ { panic("the plain alphabet is legible") }
  challenger = search.challenger(favorite, Locks {}, taste.wildest_step, Map(), edit rng)
    else panic("the plain alphabet has variations")
  Breeder { favorite, challenger, taste: Taste.new(), last_shown: Map(), rng }
}

pub fn Breeder.pick(edit self, choice: Choice) {
  claim @favorite == if choice is :favorite { old @favorite } else { old @challenger }
  claim @taste.step() <= (old @taste).step()

  @picks += 1
  @last_shown[@favorite.genome] = @picks
  @last_shown[@challenger.genome] = @picks
  @taste.settle(choice)
  @offer(if choice is :favorite { @favorite } else { @challenger })
}

// Goes back to large changes, for when the fine ones have stopped being interesting.
pub fn Breeder.go_wild(edit self) {
  @taste = Taste.new()
  @offer(@favorite)
}

// Pairs a favorite with a new challenger.
fn Breeder.offer(edit self, take favorite: Alphabet) {
  // The search covers both of the last pair. They differ, so they can't both look like this one.
  @challenger = search.challenger(favorite, Locks {}, @taste.step(), @last_shown, edit @rng)
    else panic("one of the last pair would do")
  @favorite = favorite
}
