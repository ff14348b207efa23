// How settled the designer's taste is, which decides how far a variation may stray.

pub const wildest_step = 7
const opening_step = 3
const certainty_per_notch = 4
const max_certainty = (wildest_step - 1) * certainty_per_notch

type Certainty = Int where 0 <= it <= max_certainty

pub type Taste { certainty: Certainty }

// Keeping the favorite says more about a settled taste than changing one's mind does.
pub table Choice | certainty: Int {
  favorite       | 2
  challenger     | 1
}

pub fn Taste.new() -> Taste {
  claim result.step() == 7

  Taste { certainty: 0 }
}

// Her taste had mostly settled on an alphabet that she saved.
pub fn Taste.on_opening() -> Taste {
  claim result.step() == 3

  Taste { certainty: (wildest_step - opening_step) * certainty_per_notch }
}

// The most notches by which a variation should differ from the favorite.
pub fn Taste.step(self) -> Int {
  claim 1 <= result <= wildest_step

  wildest_step - @certainty / certainty_per_notch
}

pub fn Taste.settled(self, choice: Choice) -> Taste {
  claim @step() - 1 <= result.step() <= @step()

  Taste { certainty: min(@certainty + choice.certainty, max_certainty) }
}

// The step falls by one for every two picks of A or four of B, down to 1. No mixture is slower.
pub proof fn picks_lower_the_step(taste: Taste, picks: [Choice; 4]) {
  spec finer = max(taste.step() - 1, 1)
  spec after_four = taste.settled(picks[0]).settled(picks[1]).settled(picks[2]).settled(picks[3])
  claim taste.settled(:favorite).settled(:favorite).step() == finer
  claim if not picks.has(:favorite) { after_four.step() == finer }
  claim after_four.step() <= finer
}

test "the step shrinks to one notch, and twice as fast when the favorite is kept" {
  (choice, expected) =
    each((Choice.favorite, "77665544332211"), (Choice.challenger, "7777666655554444333322221111"))
  var taste = Taste.new(), steps = ""
  for _ in 0..expected.size {
    steps.add_int(taste.step())
    taste = taste.settled(choice)
  }

  expect steps == expected
}
