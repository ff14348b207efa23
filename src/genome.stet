// The traits that all of an alphabet's characters share.

// Each trait has a short scale of settings, and neighbors on a scale look alike.
pub table Trait | labels: List<Text> {
  height        | ["low", "medium", "tall", "giant"]
  round         | ["square", "soft", "round", "oval"]
  weight        | ["light", "bold", "black"]
  serifs        | ["none", "spurs", "feet", "slab"]
  width         | ["narrow", "normal", "wide"]
  bars          | ["thin", "thick"]
  reach         | ["short", "medium", "long"]
  slant         | ["upright", "leaning", "italic"]
  forms         | ["book", "simple", "script"]
}

pub const trait_count = 9

// A position on each trait's scale, in the order of `Trait.all`.
pub data Genome { settings: [Size; trait_count] }

// Every session starts from this one.
pub const plain = Genome { settings: [1, 1, 0, 0, 1, 0, 1, 0, 0] }

pub fn Genome.get(self, which: Trait) -> Size { @settings[Int(which)] }

pub fn Genome.label(self, which: Trait) -> Text { which.labels[@get(which)] }

pub fn Genome.changed(self, which: Trait, setting: Size) -> Genome {
  var settings = @settings
  settings[Int(which)] = setting
  Genome { settings }
}

// Counts the notches between two genomes. A notch is one step along one trait's scale.
pub fn Genome.distance(self, other: Genome) -> Int {
  Trait.all.sum(which => (@get(which) - other.get(which)).abs())
}

pub data Locks { is_locked: [Bool; trait_count] = [false; trait_count] }

pub fn Locks.has(self, which: Trait) -> Bool { @is_locked[Int(which)] }

pub fn Locks.changed(self, which: Trait, locked: Bool) -> Locks {
  var is_locked = @is_locked
  is_locked[Int(which)] = locked
  Locks { is_locked }
}

pub spec fn Locks.allow(self, from: Genome, to: Genome) -> Bool {
  every i in 0..trait_count { not @is_locked[i] or from.settings[i] == to.settings[i] }
}

// Lists every genome that shares this one's locked traits, including itself.
pub fn Genome.variations(self, locks: Locks) -> List<Genome> {
  claim every variation in result { locks.allow(self, variation) }

  var found: List<Genome> = [self]
  for which in Trait.all {
    if locks.has(which) { continue }
    found = found.flat_map(genome => {
      List.filled_by(which.labels.size, setting => genome.changed(which, setting))
    })
  }

  found
}
