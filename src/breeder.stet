// The two alphabets on offer, and what the designer can do with them.
import random { Rng }
import ./alphabet { Alphabet }
import ./genome { Genome, Locks, Trait, notches, trait_count }
import ./kept { Kept }
import ./nursery { Nursery }
import ./search { has_variation, is_near_enough, is_variation, surely }
import ./seen { Seen }
import ./skeleton { characters }
import ./taste { Choice, Taste }
import ./typeface

// A favorite, and how settled her taste was just before she left it, or is now if she hasn't.
pub data Generation { font: Frozen<Alphabet>, taste: Taste }

pub type Breeder {
  pub readonly favorite: Alphabet,
  pub readonly challenger: Alphabet,
  pub readonly taste: Taste,
  pub readonly locks: Locks = Locks {},
  // Every favorite so far, oldest first.
  pub readonly history: List<Generation>,
  seen: Seen,
  nursery: Nursery,
  rng: Rng,
}
  // The two alphabets differ in their pixels, and not just in their traits.
  claim @favorite.glyphs != @challenger.glyphs
  // The challenger only strays beyond the limit if nothing legible is that near.
  claim is_near_enough(@challenger, @favorite, @locks, @taste.limit())
  // They agree on each locked trait, and no action changes a trait that was locked when it began.
  claim @locks.allow(@favorite.genome, @challenger.genome)
  claim every method { (old @locks).allow((old @favorite).genome, @favorite.genome) }
  // Only unlocking removes a lock.
  claim every method except [unlock] {
    every i in 0..trait_count { @locks.is_locked[i] or not (old @locks).is_locked[i] }
  }
  // Nothing else touches the locks at all, apart from locking.
  claim every method except [lock, unlock] { @locks == old @locks }
  // They agree on each kept character, and it has the same pixels until it's released. `offer` is
  // private, and only left out because `release` uses it.
  claim @favorite.kept == @challenger.kept
  claim every method except [release, offer] {
    every i in 0..characters.size {
      if (old @favorite).kept.glyphs[i] is some(own) {
        @favorite.kept.glyphs[i] == own
          and @favorite.glyphs[i] == own
          and @challenger.glyphs[i] == own
      }
    }
  }
  // The history ends with the favorite. No alphabet is ever removed from it or changed in it, and
  // nor is the taste of a generation that she has left.
  claim @history.size > 0 and @history[@history.size - 1].font.matches(@favorite)
  claim every method {
    @history.size >= (old @history).size
      and (every i in 0..(old @history).size { @history[i].font == (old @history)[i].font })
      and every i in 0..(old @history).size - 1 { @history[i].taste == (old @history)[i].taste }
  }
  // Each new favorite adds one generation, which has the taste of that moment.
  claim every method {
    if @favorite.matches(old @favorite) {
      @history.size == (old @history).size
    } else {
      @history == old @history + [Generation { font: Frozen.of(@favorite), taste: @taste }]
    }
  }
  // The present generation has her present taste, so going back to it loses none of her picks.
  claim @history[@history.size - 1].taste == @taste

pub type NothingToVary {}

// The build grows these, so it would fail if a session had nothing to start from.
const plain_alphabet: Alphabet = Alphabet.grow(genome.plain) catch _ { panic("it's illegible") }

const bold_alphabet: Alphabet = Alphabet.grow(genome.plain.changed(:weight, 1)) catch _ {
  panic("it's illegible")
}

const is_bold_different: Bool = bold_alphabet.glyphs != plain_alphabet.glyphs

pub fn Breeder.new(seed: u64) -> Breeder {
  claim every which: Trait { not result.locks.has(which) }
  claim result.taste.limit() == 7

  // There's at least one variation to find.
  prove is_bold_different
  prove is_variation(bold_alphabet, plain_alphabet, Locks {})
  start(plain_alphabet, Taste.new(), seed, Nursery.new())
}

// Starts from an alphabet that she saved earlier.
pub fn Breeder.open(take font: Alphabet, seed: u64) -> Breeder {
  claim succeeds == has_variation(old font, Locks {})
  claim if succeeds {
    result.favorite == old font
      and result.history.size == 1
      and result.locks == Locks {}
      and result.taste.limit() == 3
  }

  var nursery = Nursery.new()
  if not search.can_vary(font, Locks {}, edit nursery) { fail NothingToVary {} }
  start(font, Taste.on_opening(), seed, nursery)
}

fn start(take favorite: Alphabet, taste: Taste, seed: u64, take nursery: Nursery) -> Breeder {
  proved require has_variation(favorite, Locks {})

  var seen = Seen.new(), rng = random.new(seed)
  challenger =
    surely(search.challenger(favorite, Locks {}, taste.limit(), edit seen, edit nursery, edit rng))
  first = Generation { font: Frozen.of(favorite), taste }
  Breeder { favorite, challenger, taste, history: [first], seen, nursery, rng }
}

pub fn Breeder.pick(edit self, choice: Choice) {
  claim @favorite == if choice is :favorite { old @favorite } else { old @challenger }
  claim @taste.limit() <= (old @taste).limit()
  claim @taste == (old @taste).settled(choice)

  // Going straight back after a pick of B leaves the changes exactly as fine as they were.
  claim if choice is :challenger {
    @history.size >= 2 and @history[@history.size - 2].taste == old @taste
  }

  @seen.record_pick(@favorite, @challenger)

  // Whichever she picks, the other is a variation of it.
  prove is_variation(@challenger, @favorite, @locks)
    and is_variation(@favorite, @challenger, @locks)
  @offer(if choice is :favorite { @favorite } else { @challenger }, @taste.settled(choice))
}

// Goes back to large changes, for when the fine ones have stopped being interesting.
pub fn Breeder.go_wild(edit self) {
  claim @favorite == old @favorite and @taste.limit() == 7

  @offer(@favorite, Taste.new())
}

// Locks a trait at the favorite's setting. The challenger takes that setting too, and is replaced
// if that leaves it illegible or just like the favorite.
pub fn Breeder.lock(edit self, which: Trait) {
  claim @favorite == old @favorite and @taste == old @taste and @history == old @history
  claim if succeeds {
    every other: Trait {
      @locks.has(other) == (other == which or (old @locks).has(other))
    }
  } else {
    @locks == old @locks and @challenger == old @challenger
  }

  // It's only refused if it would leave nothing to vary.
  claim every other: Alphabet {
    if is_variation(other, @favorite, (old @locks).changed(which, true)) { succeeds }
  }

  locks = @locks.changed(which, true)
  adjusted = @challenger.genome.changed(which, @favorite.genome.get(which))
  proof genome.sharing_a_setting_is_no_further(@challenger.genome, @favorite.genome, which)
  @challenger = search.first_unlike([adjusted], @favorite, edit @nursery)
    else search.challenger(@favorite, locks, @taste.limit(), edit @seen, edit @nursery, edit @rng)
    else fail NothingToVary {}
  @locks = locks
}

pub fn Breeder.unlock(edit self, which: Trait) {
  claim @favorite == old @favorite and @taste == old @taste and @history == old @history
  claim every other: Trait {
    @locks.has(other) == (other != which and (old @locks).has(other))
  }

  @locks = @locks.changed(which, false)

  // If the locks had left nothing legible within the limit, there may be something now.
  if @challenger.genome.distance(@favorite.genome) > @taste.limit() {
    @challenger = surely(
      search.challenger(@favorite, @locks, @taste.limit(), edit @seen, edit @nursery, edit @rng)
    )
  }
}

// Keeps a character at the favorite's pixels. The challenger takes it too, and is replaced if that
// leaves it illegible or just like the favorite.
pub fn Breeder.keep(edit self, index: Size) {
  require index < characters.size
  claim @taste == old @taste and @history == old @history
  claim if succeeds {
    @favorite == (old @favorite).keeping(index)
  } else {
    @favorite == old @favorite and @challenger == old @challenger
  }

  // It's only refused if it would leave nothing to vary.
  claim every other: Alphabet {
    if is_variation(other, (old @favorite).keeping(index), @locks) { succeeds }
  }

  favorite = @favorite.keeping(index)
  fresh = search.challenger(favorite, @locks, @taste.limit(), edit @seen, edit @nursery, edit @rng)
    else fail NothingToVary {}
  adjusted = search.first_unlike([@challenger.genome], favorite, edit @nursery) else fresh

  // If nothing was legible within the limit, there may be something nearer now.
  furthest = max(@taste.limit(), fresh.genome.distance(favorite.genome))
  @challenger = if adjusted.genome.distance(favorite.genome) <= furthest { adjusted } else { fresh }
  @favorite = favorite
}

// Redraws a kept character from the favorite's traits, and chooses the challenger again. Fails with
// a Flaw if that would make the favorite illegible.
pub fn Breeder.release(edit self, index: Size) {
  require index < characters.size
  spec remaining = (old @favorite).kept.changed(index, none)
  claim @favorite.genome == (old @favorite).genome and @taste == old @taste
  claim if succeeds {
    @favorite.kept == remaining
  } else {
    @favorite == old @favorite and @challenger == old @challenger
  }

  // It's only refused if the favorite would be illegible, or have nothing to vary.
  claim every font: Alphabet {
    if font.genome == @favorite.genome and font.kept == remaining and has_variation(font, @locks) {
      succeeds
    }
  }

  favorite = Alphabet.grow(@favorite.genome, @favorite.kept.changed(index, none))
  if not search.can_vary(favorite, @locks, edit @nursery) { fail NothingToVary {} }
  @offer(favorite, @taste)
}

// What would be kept after going back: all that's kept now, and any other character of the ancestor
// that its own traits don't draw.
spec fn is_kept_on_return(kept: Kept, now: Kept, ancestor: Alphabet) -> Bool {
  every i in 0..characters.size {
    if now.glyphs[i] is not none {
      kept.glyphs[i] == now.glyphs[i]
    } else if typeface.draw(ancestor.genome, characters[i]) == ancestor.glyphs[i] {
      kept.glyphs[i] is none
    } else {
      kept.glyphs[i] == ancestor.glyphs[i]
    }
  }
}

// It has the locked traits and the kept characters that the generation would come back with.
spec fn Breeder.could_stand_for(self, index: Size, font: Alphabet) -> Bool {
  index < @history.size
    and @locks.allow(@favorite.genome, font.genome)
    and is_kept_on_return(font.kept, @favorite.kept, @history[index].font)
}

spec fn Breeder.is_nearest(self, index: Size, font: Alphabet) -> Bool {
  @could_stand_for(index, font) and every other: Alphabet {
    if @could_stand_for(index, other) {
      notches(font.genome, @history[index].font.genome)
        <= notches(other.genome, @history[index].font.genome)
    }
  }
}

// It's as near to that generation as the locks and kept characters allow, and can still be varied.
pub spec fn Breeder.is_revival(self, index: Size, font: Alphabet) -> Bool {
  @is_nearest(index, font) and has_variation(font, @locks)
}

// Returns an ancestor as it would come back, with the traits that are locked and the characters
// that are kept now. Returns none if those leave nothing legible, or nothing to vary.
pub fn Breeder.revived(edit self, index: Size) -> Alphabet? {
  require index < @history.size
  spec original = (old @history)[index].font

  // Unless a lock or a kept character is in the way, it has the ancestor's settings and pixels.
  claim if result is some(font)
      and @locks.allow(@favorite.genome, original.genome)
      and @favorite.kept.agrees_with(original.glyphs) {
    font.matches(original)
  }

  claim if result is some(font) {
    @is_revival(index, font) and @favorite.kept.agrees_with(font.glyphs)
  }

  claim every font: Alphabet {
    if @is_revival(index, font) { result is not none }
  }

  // An ancestor that needs nothing more to be kept can always come back.
  claim if is_kept_on_return(@favorite.kept, @favorite.kept, original) { result is not none }

  // It changes nothing that she could see, so the view may call it whenever it draws.
  claim @favorite == old @favorite and @challenger == old @challenger and @taste == old @taste

  ancestor = @history[index].font
  kept = @favorite.kept.with_undrawn(ancestor.genome, ancestor.glyphs)
  prove if @favorite.kept.agrees_with(ancestor.glyphs) {
    any font: Alphabet { font.matches(ancestor) and font.kept == kept }
  } by {
    prove ancestor.with_kept(kept).matches(ancestor)
  }

  prove every font: Alphabet {
    if @could_stand_for(index, font) { font.kept == kept }
  }

  nearest = try search.nearest(ancestor.genome, kept, @favorite, @locks, edit @nursery)

  prove every font: Alphabet {
    if @is_revival(index, font) { has_variation(nearest, @locks) }
  } by {
    search.one_varies_if_another_does(font, nearest, @locks)
  }

  // If nothing more is kept, A or B is a variation of it, since they can't both look like it.
  if kept == @favorite.kept or search.can_vary(nearest, @locks, edit @nursery) {
    nearest
  } else {
    none
  }
}

// The ancestor returns as a new generation, so she can still get back to those that came after it.
pub fn Breeder.go_back(edit self, index: Size, take revived: Alphabet) {
  proved require @is_revival(index, revived)
  claim @favorite == revived and @taste == (old @history)[index].taste

  @offer(revived, @history[index].taste)
}

// Pairs a favorite with a new challenger.
fn Breeder.offer(edit self, take favorite: Alphabet, taste: Taste) {
  proved require @locks.allow(@favorite.genome, favorite.genome) and has_variation(favorite, @locks)
  claim @favorite == favorite and @taste == taste

  @challenger =
    surely(search.challenger(favorite, @locks, taste.limit(), edit @seen, edit @nursery, edit @rng))
  if favorite.matches(@favorite) {
    @history[@history.size - 1].taste = taste
  } else {
    @history.push(Generation { font: Frozen.of(favorite), taste })
  }

  @favorite = favorite
  @taste = taste
}
