// The best of several gems for one crystal.

import big { Integer }
import ./geometry/gap { Allowance }
import ./plan { Plan, exact_volume }
import ./shape { Shape }

// A gem's place in the list counts from 0.
pub data Choice { gem: Int, plan: Plan }

pub type ChoiceError = no_room | origin_outside(Int)

ChoiceError is Shown {
  fn text(self) -> Text {
    match self {
      :no_room => "no room"
      :origin_outside(gem) => "the gem at index {gem} doesn't hold the origin"
    }
  }
}

// The first of the gems whose own plan has the greatest volume. Those with no room are skipped.
pub fn Choice.best_of(crystal: Shape, gems: [Shape], allowance: Allowance) -> Choice
    fails ChoiceError {
  if gems.find_where(gem => not gem.holds_origin()) is some(at) { fail :origin_outside(at) }
  var best: Choice? = none, most = Integer.from_int(0)
  for at, gem in gems {
    plan = Plan.find(crystal, gem, allowance) else continue
    volume = exact_volume(gem.six_volumes(), plan.size)
    if best is none or volume.compare(most) > 0 {
      (best, most) = (Choice { gem: at, plan }, volume)
    }
  }

  best else fail :no_room
}
