// Finds legible alphabets. There are few enough genomes to rank them all, so a search only comes up
// empty if there's nothing to find.
import random { Rng }
import ./alphabet { Alphabet }
import ./genome { Genome, Locks, notches }
import ./kept { Kept }
import ./nursery { Nursery }
import ./seen { Seen }

// It could be offered beside this favorite.
pub spec fn is_variation(font: Alphabet, favorite: Alphabet, locks: Locks) -> Bool {
  font.glyphs != favorite.glyphs
    and font.kept == favorite.kept
    and locks.allow(favorite.genome, font.genome)
}

pub spec fn has_variation(favorite: Alphabet, locks: Locks) -> Bool {
  any other: Alphabet { is_variation(other, favorite, locks) }
}

// An alphabet and its variation differ, so they can't both look like a third.
pub proof fn one_varies_if_another_does(a: Alphabet, b: Alphabet, locks: Locks) {
  claim if a.kept == b.kept and locks.allow(a.genome, b.genome) and has_variation(a, locks) {
    has_variation(b, locks)
  }
}

// It's within `limit` notches of the favorite, or else no variation is nearer.
pub spec fn is_near_enough(font: Alphabet, favorite: Alphabet, locks: Locks, limit: Int) -> Bool {
  every other: Alphabet {
    if is_variation(other, favorite, locks) {
      notches(font.genome, favorite.genome) <= max(limit, notches(other.genome, favorite.genome))
    }
  }
}

// Finds an alphabet that looks different from the favorite. It's within `limit` notches if any is,
// and otherwise as near as can be. Of those, it has gone unseen longest, then changes most.
pub fn challenger(
  favorite: Alphabet,
  locks: Locks,
  limit: Int,
  edit seen: Seen,
  edit nursery: Nursery,
  edit rng: Rng,
) -> Alphabet? {
  claim if result is some(found) {
    found.glyphs != favorite.glyphs and found.kept == favorite.kept
  }

  claim if result is some(found) { locks.allow(favorite.genome, found.genome) }
  claim if result is some(found) { is_near_enough(found, favorite, locks, limit) }
  claim every other: Alphabet {
    if is_variation(other, favorite, locks) { result is not none }
  }

  var candidates = favorite.genome.variations(locks)
  rng.shuffle(edit candidates)
  candidates.sort_by(candidate => {
    distance = candidate.distance(favorite.genome)
    (max(distance, limit), -distance)
  })

  // The near ones come first, and no variation is missing.
  prove every i in 0..candidates.size {
    every j in 0..i + 1 {
      notches(candidates[j], favorite.genome) <= max(limit, notches(candidates[i], favorite.genome))
    }
  }

  prove every other: Alphabet {
    if is_variation(other, favorite, locks) { candidates.has(other.genome) }
  }

  var best = try first_unlike(candidates, favorite, edit nursery)
  seen.start_search(favorite.kept)
  var best_pick = seen.last_pick(best)
  furthest = max(limit, best.genome.distance(favorite.genome))
  for candidate in candidates {
    invariant is_variation(best, favorite, locks)
      and notches(best.genome, favorite.genome) <= furthest

    if best_pick == 0 or candidate.distance(favorite.genome) > furthest { break }
    if nursery.is_written_off(candidate, favorite.kept) { continue }
    if seen.quick_last_pick(candidate) is some(known) and known >= best_pick { continue }
    grown = first_unlike([candidate], favorite, edit nursery) else continue
    pick = seen.last_pick(grown)
    if pick < best_pick { (best, best_pick) = (grown, pick) }
  }

  best
}

pub fn can_vary(favorite: Alphabet, locks: Locks, edit nursery: Nursery) -> Bool {
  claim result == has_variation(favorite, locks)

  first_unlike(favorite.genome.variations(locks), favorite, edit nursery) is not none
}

// Finds the legible alphabet that's nearest to `target`, among those that have these kept
// characters and the favorite's locked traits.
pub fn nearest(
  target: Genome,
  kept: Kept,
  favorite: Alphabet,
  locks: Locks,
  edit nursery: Nursery,
) -> Alphabet? {
  claim if result is some(found) {
    locks.allow(favorite.genome, found.genome) and found.kept == kept
  }

  claim every other: Alphabet {
    if locks.allow(favorite.genome, other.genome) and other.kept == kept {
      result is some(found) and notches(found.genome, target) <= notches(other.genome, target)
    }
  }

  if alphabet.has_clash(kept) { return none }

  var candidates = favorite.genome.variations(locks)
  candidates.sort_by_int(candidate => candidate.distance(target))
  prove every candidate in candidates { candidate.distance(target) returns _ }
  prove every other: Alphabet {
    if locks.allow(favorite.genome, other.genome) { candidates.has(other.genome) }
  }

  prove every i in 0..candidates.size {
    every j in 0..i + 1 {
      notches(candidates[j], target) <= notches(candidates[i], target)
    }
  }

  first_legible(candidates, kept, edit nursery)
}

fn first_legible(candidates: [Genome], kept: Kept, edit nursery: Nursery) -> Alphabet? {
  proved require every candidate in candidates { candidate.is_on_scale() }
  claim if result is some(found) { candidates.has(found.genome) and found.kept == kept }
  claim every font: Alphabet {
    if candidates.has(font.genome) and font.kept == kept {
      result is some(found) and is_no_later(found.genome, font.genome, candidates)
    }
  }

  for candidate in candidates { return nursery.grow(candidate, kept) else continue }

  none
}

// `a` comes before `b` among the candidates, or is `b`.
spec fn is_no_later(a: Genome, b: Genome, candidates: [Genome]) -> Bool {
  every i in 0..candidates.size {
    if candidates[i] == b {
      any j in 0..i + 1 { candidates[j] == a }
    }
  }
}

// Grows the first candidate that's legible and looks different from `other`, with the same kept
// characters.
pub fn first_unlike(candidates: [Genome], other: Alphabet, edit nursery: Nursery) -> Alphabet? {
  proved require every candidate in candidates { candidate.is_on_scale() }
  claim if result is some(found) {
    found.glyphs != other.glyphs and found.kept == other.kept and candidates.has(found.genome)
  }

  claim every font: Alphabet {
    if font.glyphs != other.glyphs and font.kept == other.kept and candidates.has(font.genome) {
      result is some(found) and is_no_later(found.genome, font.genome, candidates)
    }
  }

  if other.kept.is_everything() { return none }
  for candidate in candidates {
    grown = nursery.grow(candidate, other.kept) else continue
    if grown.glyphs != other.glyphs { return grown }
  }

  none
}

// Takes the result of a search that the caller has proved can't come up empty.
pub fn surely(take found: Alphabet?) -> Alphabet {
  proved require found is not none

  found else never
}
