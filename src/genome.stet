// The traits that all of an alphabet's characters share.

// Each trait has a short scale of settings, and neighbors on a scale look alike.
pub table Trait | labels: List<Text> {
  height        | ["low", "medium", "tall", "giant"]
  round         | ["square", "soft", "round", "oval"]
  weight        | ["light", "bold", "black"]
  serifs        | ["none", "spurs", "feet", "slab"]
  width         | ["narrow", "normal", "wide"]
  bars          | ["thin", "thick"]
  reach         | ["short", "medium", "long"]
  slant         | ["upright", "leaning", "italic"]
  forms         | ["book", "simple", "script"]
}

pub const trait_count = 9

// A position on each trait's scale, in the order of `Trait.all`.
pub data Genome { settings: [Size; trait_count] }

// A session starts from this one, unless it opens a file.
pub const plain = Genome { settings: [1, 1, 0, 0, 1, 0, 1, 0, 0] }

pub fn Genome.get(self, which: Trait) -> Size { @settings[Int(which)] }

// Each setting is one that its trait has.
pub spec fn Genome.is_on_scale(self) -> Bool {
  every i in 0..trait_count { @settings[i] < Trait.all[i].labels.size }
}

pub fn Genome.label(self, which: Trait) -> Text { which.labels[@get(which)] }

pub fn Genome.changed(self, which: Trait, setting: Size) -> Genome {
  var settings = @settings
  settings[Int(which)] = setting
  Genome { settings }
}

// A notch is one step along one trait's scale.
pub spec fn notches(a: Genome, b: Genome) -> Int {
  opaque

  claim result >= 0 and (result == 0) == (a == b)

  range_list(0, trait_count).sum(i => (a.settings[i] - b.settings[i]).abs())
}

pub proof fn sharing_a_setting_is_no_further(a: Genome, b: Genome, which: Trait) {
  claim notches(a.changed(which, b.get(which)), b) <= notches(a, b)
}

pub fn Genome.distance(self, other: Genome) -> Int {
  claim result == notches(self, other)
  claim never panics
  claim terminates

  Trait.all.sum(which => (@get(which) - other.get(which)).abs())
}

pub data Locks { is_locked: [Bool; trait_count] = [false; trait_count] }

pub fn Locks.has(self, which: Trait) -> Bool { @is_locked[Int(which)] }

pub fn Locks.changed(self, which: Trait, locked: Bool) -> Locks {
  var is_locked = @is_locked
  is_locked[Int(which)] = locked
  Locks { is_locked }
}

pub spec fn Locks.allow(self, from: Genome, to: Genome) -> Bool {
  every i in 0..trait_count { not @is_locked[i] or from.settings[i] == to.settings[i] }
}

// Lists every genome that shares this one's locked traits, including itself.
pub fn Genome.variations(self, locks: Locks) -> List<Genome> {
  proved require @is_on_scale()
  claim every variation in result { locks.allow(self, variation) }
  claim every variation in result { variation.is_on_scale() }
  claim every other: Genome {
    if other.is_on_scale() and locks.allow(self, other) { result.has(other) }
  }

  var found: List<Genome> = [self]
  for done, which in Trait.all {
    // It has every combination of the traits so far.
    invariant every other: Genome {
      if @differs_only_before(other, done, locks) { found.has(other) }
    }

    if not locks.has(which) { found = with_each_setting(found, which) }
    prove every other: Genome {
      if @differs_only_before(other, done + 1, locks) { found.has(other) }
    } by {
      spec parent = other.changed(which, @get(which))
      prove @differs_only_before(parent, done, locks)
      prove parent.changed(which, other.get(which)) == other
    }
  }

  found
}

spec fn Genome.differs_only_before(self, other: Genome, end: Int, locks: Locks) -> Bool {
  every i in 0..trait_count {
    other.settings[i] == @settings[i]
      or (i < end and not locks.is_locked[i] and other.settings[i] < Trait.all[i].labels.size)
  }
}

fn with_each_setting(genomes: [Genome], which: Trait) -> List<Genome> {
  claim every found in result {
    found.get(which) < which.labels.size
      and any genome in genomes { found == genome.changed(which, found.get(which)) }
  }

  claim every genome in genomes {
    every setting in 0..which.labels.size { result.has(genome.changed(which, setting)) }
  }

  genomes.flat_map(genome => {
    List.filled_by(which.labels.size, setting => genome.changed(which, setting))
  })
}
