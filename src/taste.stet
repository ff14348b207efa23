// How settled the designer's taste is, which decides how far a variation may stray.

pub const wildest_limit = 7
const opening_limit = 3
const certainty_per_notch = 4
const max_certainty = (wildest_limit - 1) * certainty_per_notch

type Certainty = Int where 0 <= it <= max_certainty

pub type Taste { certainty: Certainty }

// Picking A again says more about a settled taste than changing one's mind does.
pub table Choice | certainty: Int {
  favorite       | 2
  challenger     | 1
}

pub fn Taste.new() -> Taste {
  claim result.limit() == 7

  Taste { certainty: 0 }
}

// Her taste had mostly settled on an alphabet that she saved.
pub fn Taste.on_opening() -> Taste {
  claim result.limit() == 3

  Taste { certainty: (wildest_limit - opening_limit) * certainty_per_notch }
}

// The most notches by which a variation should differ from the favorite.
pub fn Taste.limit(self) -> Int {
  claim 1 <= result <= wildest_limit

  wildest_limit - @certainty / certainty_per_notch
}

pub fn Taste.settled(self, choice: Choice) -> Taste {
  claim @limit() - 1 <= result.limit() <= @limit()

  Taste { certainty: min(@certainty + choice.certainty, max_certainty) }
}

// The limit falls by one for every two picks of A or four of B, down to 1. No mixture is slower.
pub proof fn picks_lower_the_limit(taste: Taste, picks: [Choice; 4]) {
  spec finer = max(taste.limit() - 1, 1)
  spec after_four = taste.settled(picks[0]).settled(picks[1]).settled(picks[2]).settled(picks[3])
  claim taste.settled(:favorite).settled(:favorite).limit() == finer
  claim if not picks.has(:favorite) { after_four.limit() == finer }
  claim after_four.limit() <= finer
}

test "the limit shrinks to one notch, and twice as fast for picks of A" {
  (choice, expected) =
    each((Choice.favorite, "77665544332211"), (Choice.challenger, "7777666655554444333322221111"))
  var taste = Taste.new(), limits = ""
  for _ in 0..expected.size {
    limits.add_int(taste.limit())
    taste = taste.settled(choice)
  }

  expect limits == expected
}
