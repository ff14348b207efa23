// How settled the designer's taste is, which decides how far a variation may stray.

pub const wildest_step = 7
const certainty_per_notch = 4
const max_certainty = (wildest_step - 1) * certainty_per_notch

type Certainty = Int where 0 <= it <= max_certainty

pub type Taste { certainty: Certainty }

// Keeping the favorite says more about a settled taste than changing one's mind does.
pub table Choice | certainty: Int {
  favorite       | 2
  challenger     | 1
}

pub fn Taste.new() -> Taste { Taste { certainty: 0 } }

// The most notches by which a variation should differ from the favorite.
pub fn Taste.step(self) -> Int {
  claim 1 <= result <= wildest_step

  wildest_step - @certainty / certainty_per_notch
}

pub fn Taste.settle(edit self, choice: Choice) {
  claim @step() <= (old self).step()

  @certainty = min(@certainty + choice.certainty, max_certainty)
}

test "the step shrinks to one notch, and twice as fast when the favorite is kept" {
  (choice, expected) =
    each((Choice.favorite, "77665544332211"), (Choice.challenger, "7777666655554444333322221111"))
  var taste = Taste.new(), steps = ""
  for _ in 0..expected.size {
    steps.add_int(taste.step())
    taste.settle(choice)
  }

  expect steps == expected
}
