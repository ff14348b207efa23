import ./glyph { Glyph }
import ./helpers { index_of, kept_from }

fn after_picks_of_a(count: Int) -> Breeder {
  var breeder = Breeder.new(1)
  for _ in 0..count { breeder.pick(:favorite) }
  breeder
}

fn Breeder.adopt(edit self, traits: Genome) {
  @offer(Alphabet.grow(traits, @favorite.kept), @taste)
}

fn Breeder.keep_all(edit self, names: Str) {
  for char in names.chars { @keep(index_of(char)) }
}

fn Breeder.lock_all_but(edit self, free: [Trait]) {
  for which in Trait.all {
    if not free.has(which) { @lock(which) }
  }
}

fn Breeder.return_to(edit self, index: Size) {
  revived = @revived(index) else panic("it can't come back")
  @go_back(index, revived)
}

fn Breeder.gap(self) -> Int { @favorite.genome.distance(@challenger.genome) }

fn Breeder.changed_pixels(self) -> Int {
  List.filled_by(36, i => @favorite.glyphs[i].difference(@challenger.glyphs[i])).sum()
}

test "a seed repeats its offers, and another makes different ones" {
  expect Breeder.new(1).challenger == Breeder.new(1).challenger
  expect Breeder.new(1).challenger != Breeder.new(2).challenger
}

test "the alphabet that's picked becomes the favorite, and meets a new challenger" {
  before = Breeder.new(1)
  var stayed = copy before, swapped = copy before
  stayed.pick(:favorite)
  swapped.pick(:challenger)
  expect stayed.favorite == before.favorite and stayed.challenger != before.challenger
  expect swapped.favorite == before.challenger and swapped.challenger != before.favorite
}

test "changes get finer, in notches and in pixels" {
  var breeder = Breeder.new(each(1, 2, 3)), gaps = "", pixels = List<Int>()
  for _ in 0..16 {
    gaps.add_int(breeder.gap())
    pixels.push(breeder.changed_pixels())
    breeder.pick(:favorite)
  }

  expect gaps == "7766554433221111"
  expect pixels[12..].sum() * 3 < pixels[..4].sum() * 2
}

test "the finest changes are all shown before any comes round again" {
  var breeder = after_picks_of_a(12), shown = List<Genome>()
  for _ in 0..14 {
    shown.push(breeder.challenger.genome)
    breeder.pick(:favorite)
  }

  // There are 13 one-notch changes, but a short reach leaves h only two pixels from n.
  expect Alphabet.grow(genome.plain.changed(:reach, 0)) fails :too_alike('h', 'n')
  expect Set.of(shown[..12]).size == 12 and shown[12..] == shown[..2]
}

test "a variation that she has turned down doesn't come straight back under other settings" {
  var breeder = Breeder.new(122)
  breeder.pick(:challenger)
  for _ in 0..12 {
    turned_down = breeder.challenger
    breeder.pick(:favorite)
    is_repeat = breeder.challenger.glyphs == turned_down.glyphs
    expect not is_repeat
  }
}

test "B's pixels are those that have waited longest, of all that are within the limit" {
  set_time_limit(120s)
  (free, also_free) = (each(Trait.all), each(Trait.all))
  seed = u64(trait_count * Int(free) + Int(also_free))
  var breeder = Breeder.new(seed), rng = random.new(seed)
  breeder.pick(:challenger)
  var last_seen = Map.of_pairs([(plain_alphabet.glyphs, 1), (breeder.favorite.glyphs, 1)])
  for which in Trait.all {
    if which != free and which != also_free {
      breeder.lock(which) catch NothingToVary(_) {}
    }
  }

  allowed = breeder.favorite.genome.variations(breeder.locks)
    .filter_map(traits => Alphabet.grow(traits) catch _ { none })
  for turn in 0..20 {
    (a, b) = (breeder.favorite, breeder.challenger)
    b_seen = last_seen.get(b.glyphs) else 0
    for other in allowed {
      // The first B is whatever the locks left.
      if turn == 0 or other.glyphs == a.glyphs { continue }
      other_seen = last_seen.get(other.glyphs) else 0
      if other.genome.distance(a.genome) <= breeder.taste.limit() { expect b_seen <= other_seen }
    }

    for shown in [a, b] { last_seen[shown.glyphs] = turn + 2 }
    breeder.pick(Choice.all[rng.below(2)])
  }
}

test "going wild keeps the favorite, and makes changes large again" {
  var breeder = after_picks_of_a(12)
  breeder.go_wild()
  expect breeder.gap() == 7 and breeder.favorite.genome == genome.plain
}

test "a locked trait survives taking every challenger" {
  which = each(Trait.all)
  var breeder = Breeder.new(1)
  breeder.lock(which)
  for _ in 0..8 {
    breeder.pick(:challenger)
    expect breeder.favorite.genome.get(which) == genome.plain.get(which)
  }
}

test "a lock changes just that trait of the challenger" {
  var breeder = Breeder.new(4)
  before = breeder.challenger.genome
  breeder.lock(:weight)
  expect before.get(:weight) == 2 and breeder.challenger.genome == before.changed(:weight, 0)
}

test "the last free trait can't be locked, and still gives offers" {
  free = each(Trait.all)
  var breeder = after_picks_of_a(12)
  breeder.lock_all_but([free])
  expect breeder.lock(free) fails NothingToVary {}
  for choice in [Choice.favorite, :challenger, :challenger, :favorite] {
    breeder.pick(choice)
    expect breeder.challenger.genome.changed(free, genome.plain.get(free)) == genome.plain
  }
}

test "a lock is refused if the only variation left has characters that are too close" {
  black = genome.plain.changed(:round, 0).changed(:weight, 2).changed(:height, 2).changed(:slant, 1)
  expect Alphabet.grow(black) fails :too_alike('b', 'h')
  var breeder = Breeder.new(1)
  breeder.adopt(black.changed(:bars, 1))
  breeder.lock_all_but([:bars, :reach])
  expect breeder.lock(:reach) fails NothingToVary {}
  breeder.pick(:favorite)
  expect breeder.changed_pixels() > 0
}

test "unlocking keeps a challenger that's within the limit" {
  var breeder = after_picks_of_a(each(0, 12))
  breeder.lock(:weight)
  before = breeder.challenger
  breeder.unlock(:weight)
  expect breeder.challenger == before
}

test "unlocking replaces a challenger that the locks had pushed beyond the limit" {
  low = genome.plain.changed(:height, 0).changed(:weight, 1).changed(:slant, 1)
  expect Alphabet.grow(low.changed(:height, 1)) fails _
  var breeder = after_picks_of_a(12)
  breeder.adopt(low)
  breeder.lock_all_but([:height])
  expect breeder.taste.limit() == 1 and breeder.gap() == 2
  breeder.unlock(:round)
  expect breeder.gap() == 1 and breeder.favorite.genome == low
}

test "going back restores an ancestor and its limit, and can itself be undone" {
  var breeder = Breeder.new(1)
  for _ in 0..8 { breeder.pick(:challenger) }
  latest = breeder.favorite
  breeder.return_to(0)
  expect breeder.favorite.genome == genome.plain and breeder.gap() == 7
  breeder.return_to(8)
  expect breeder.favorite == latest and breeder.gap() == 5 and breeder.history.size == 11
}

test "an ancestor comes back with the traits that are locked now" {
  var breeder = Breeder.new(4)
  breeder.pick(:challenger)
  breeder.lock(:weight)
  breeder.return_to(0)
  expect breeder.favorite.genome == genome.plain.changed(:weight, 2)
}

test "if a lock makes an ancestor illegible, its nearest legible relative comes back" {
  low = genome.plain.changed(:height, 0)
  var breeder = Breeder.new(1)
  breeder.adopt(low)
  breeder.adopt(genome.plain.changed(:height, 3).changed(:bars, 1))
  breeder.lock(:bars)
  breeder.return_to(1)
  expect breeder.favorite.genome == low.changed(:bars, 1).changed(:height, 1)
}

test "with italic locked, a bold upright ancestor comes back as bold italic" {
  italic = Genome { settings: [1, 2, 1, 2, 1, 1, 1, 2, 0] }
  expect Trait.all.map(which => italic.label(which)).join(" ")
    == "medium round bold feet normal thick medium italic book"
  var breeder = Breeder.new(1)
  breeder.adopt(italic.changed(:slant, 0))
  breeder.adopt(genome.plain.changed(:slant, 2))
  breeder.lock(:slant)
  breeder.return_to(1)
  expect breeder.favorite == Alphabet.grow(italic)
}

// The settings of one trait that come up as B in 200 wild variations.
fn Breeder.wild_settings(edit self, which: Trait) -> Set<Text> {
  var found = Set<Text>()
  for _ in 0..200 {
    @go_wild()
    found.add(@challenger.genome.label(which))
    @pick(:favorite)
  }

  found
}

test "with italic locked, light and bold both come up" {
  set_time_limit(120s)
  var breeder = Breeder.new(19)
  breeder.pick(:challenger)
  breeder.lock(:slant)
  expect breeder.favorite.genome.label(:slant) == "italic"
  expect breeder.wild_settings(:weight) == Set.of(["light", "bold"])
}

test "with bold locked, every slant comes up" {
  set_time_limit(120s)
  var breeder = Breeder.new(1)
  breeder.adopt(genome.plain.changed(:weight, 1))
  breeder.lock(:weight)
  expect breeder.wild_settings(:slant) == Set.of(["upright", "leaning", "italic"])
}

test "keeping a character leaves A's pixels and the history alone, and B takes just that character" {
  before = Breeder.new(1)
  var breeder = copy before
  breeder.keep_all("g")
  expect breeder.favorite.matches(before.favorite) and breeder.history == before.history
  expect before.challenger.glyph('g') != before.favorite.glyph('g')
  for char in characters {
    source = if char == 'g' { before.favorite } else { before.challenger }
    expect breeder.challenger.glyph(char) == source.glyph(char)
  }
}

test "a keep or a lock that would leave nothing to vary is refused" {
  // The forms only change these five.
  var locked = Breeder.new(1), kept = Breeder.new(1)
  locked.lock_all_but([:forms])
  locked.keep_all("aimy")
  before = copy locked
  expect locked.keep_all("0") fails NothingToVary {}
  expect locked.favorite == before.favorite and locked.challenger == before.challenger

  kept.keep_all("aimy0")
  kept.lock_all_but([:forms, :slant])
  expect kept.lock(:slant) fails NothingToVary {}
}

test "B is chosen again if a keep leaves it just like A" {
  var breeder = after_picks_of_a(12)
  while breeder.challenger.genome.get(:forms) == 0 { breeder.pick(:favorite) }
  breeder.keep_all("aimy0")
  expect breeder.challenger.genome.get(:forms) == 0 and breeder.gap() == 1
}

test "B is chosen again if it's beyond the limit, and a keep makes a nearer variation legible" {
  low = genome.plain.changed(:height, 0).changed(:weight, 1).changed(:slant, 1)
  var breeder = after_picks_of_a(12)
  breeder.adopt(low)
  breeder.lock_all_but([:height])
  for char in "abcdefghijklmnopqrstuvwyz0123456789".chars {
    breeder.keep(index_of(char))
    is_medium_legible = (some(
      Alphabet.grow(low.changed(:height, 1), breeder.favorite.kept)
    ) catch _ {
      none
    }) is not none

    expect breeder.gap() == if is_medium_legible { 1 } else { 2 }
  }

  expect breeder.gap() == 1
}

test "with one character free, each of its drawings comes up before any comes round again" {
  set_time_limit(120s)
  var breeder = Breeder.new(3)
  breeder.lock_all_but([:height, :round, :serifs, :reach, :forms])

  // What it learns here of which genomes have come up mustn't outlast the keeps.
  for _ in 0..30 { breeder.pick(:favorite) }
  breeder.keep_all("abcdefghijklmnopqrstuvwxyz012345678")
  var waiting = Set.of(
    genome.plain.variations(breeder.locks)
      .filter(traits => traits.distance(genome.plain) <= 7)
      .filter_map(traits => Alphabet.grow(traits, breeder.favorite.kept).glyphs catch _ { none })
      .filter(glyphs => glyphs != plain_alphabet.glyphs)
  )

  var shown = List<List<Glyph>>()
  for _ in 0..2 * waiting.size {
    breeder.go_wild()
    shown.push(breeder.challenger.glyphs)
    breeder.pick(:favorite)
  }

  expect waiting.size > 10 and Set.of(shown[..waiting.size]) == waiting
  expect shown[waiting.size..] == shown[..waiting.size]
}

test "releasing redraws a character, which is a new generation only if its pixels change" {
  var breeder = Breeder.new(1)
  breeder.keep_all("g")
  breeder.adopt(bold_alphabet.genome)
  breeder.keep_all("m")
  before = copy breeder
  breeder.release(index_of('m'))
  expect breeder.favorite.kept.names() == "g" and breeder.history == before.history
  expect breeder.challenger.genome != before.challenger.genome
  breeder.release(index_of('g'))
  expect breeder.favorite == bold_alphabet and breeder.history.size == 3
}

test "a release that would make A illegible changes nothing" {
  var breeder = Breeder.new(1)
  breeder.keep_all("h")
  breeder.adopt(genome.plain.changed(:reach, 0))
  before = copy breeder
  expect breeder.release(index_of('h')) fails :too_alike('h', 'n')
  expect breeder.favorite == before.favorite and breeder.challenger == before.challenger
}

test "a release that would leave nothing to vary is refused" {
  // At this height, thick bars only fit because these four are kept.
  var breeder = Breeder.new(1)
  breeder.adopt(genome.plain.changed(:height, 0))
  breeder.keep_all("aesz")
  breeder.lock_all_but([:bars])
  before = copy breeder
  expect breeder.release(index_of('e')) fails NothingToVary {}
  expect breeder.favorite == before.favorite and breeder.challenger == before.challenger
}

test "an ancestor comes back with the characters that are kept now" {
  var breeder = Breeder.new(1)
  breeder.adopt(bold_alphabet.genome)
  breeder.keep_all("m")
  breeder.return_to(0)
  expect breeder.favorite == Alphabet.grow(genome.plain, kept_from(bold_alphabet, "m"))

  // That's what generation 1 comes back as, so it's already the favorite.
  breeder.return_to(0)
  expect breeder.history.size == 3
}

test "going back keeps again just the characters that the ancestor's own traits don't draw" {
  var breeder = Breeder.new(1)
  breeder.keep_all("g")
  breeder.adopt(bold_alphabet.genome.changed(:forms, 1))
  breeder.keep_all("x")
  breeder.adopt(bold_alphabet.genome)
  for char in ['g', 'x'] { breeder.release(index_of(char)) }
  breeder.return_to(2)
  expect breeder.favorite == Alphabet.grow(bold_alphabet.genome, kept_from(plain_alphabet, "g"))
  expect breeder.history.size == 5

  // A lock redraws the others, and doesn't make them kept.
  breeder.release(index_of('g'))
  breeder.adopt(genome.plain.changed(:height, 2))
  breeder.lock(:height)
  breeder.return_to(2)
  expect breeder.favorite
    == Alphabet.grow(bold_alphabet.genome.changed(:height, 2), kept_from(plain_alphabet, "g"))
}

test "if a kept character makes an ancestor illegible, its nearest legible relative comes back" {
  var breeder = Breeder.new(1)
  kept = Kept.new().changed(index_of('c'), plain_alphabet.glyph('o'))
  breeder.offer(Alphabet.grow(bold_alphabet.genome.changed(:height, 3), kept), breeder.taste)
  breeder.return_to(0)
  expect breeder.favorite.kept == kept and breeder.favorite.genome.distance(genome.plain) == 1
}

test "an ancestor can't come back if nothing would be left to vary" {
  (is_locked, others) = each((false, "bcdefghijklmnopqrstuvwxyz0123456789"), (true, "imy0"))
  var breeder = Breeder.new(1)
  breeder.keep_all("a")
  breeder.adopt(bold_alphabet.genome)
  breeder.release(index_of('a'))
  if is_locked { breeder.lock_all_but([:forms]) }
  expect breeder.revived(1) is not none
  breeder.keep_all(others)
  expect breeder.revived(1) is none
}

type Action = pick(Choice) | lock(Trait) | unlock(Trait) | go_back(u8) | go_wild
type Actions = List<Action> where it.size <= 25

test "any session keeps its locks and its favorites, and always has an offer" (
  seed: u64,
  actions: Actions,
) {
  set_time_limit(120s)
  var breeder = Breeder.new(seed), locked = Map<Trait, Text>()
  var favorites: List<Genome> = [genome.plain]
  for action in actions {
    match action {
      :pick(choice) => breeder.pick(choice)
      :lock(which) => {
        breeder.lock(which) catch NothingToVary(_) { continue }
        locked[which] = breeder.favorite.genome.label(which)
      }
      :unlock(which) => {
        breeder.unlock(which)
        _ = locked.swap_remove(which)
      }
      :go_back(index) => breeder.return_to(index % breeder.history.size)
      :go_wild => breeder.go_wild()
    }

    favorites.push(breeder.favorite.genome)
    expect breeder.changed_pixels() > 0
    for which, label in locked {
      expect breeder.favorite.genome.label(which) == label
      expect breeder.challenger.genome.label(which) == label
    }
  }

  favorites.dedup()
  expect breeder.history.map(generation => generation.font.genome) == favorites
}
