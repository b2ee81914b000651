// The best of several gems for one crystal.

import big { Integer }
import ./geometry/gap { Allowance }
import ./plan { Plan, exact_volume }
import ./shape { Shape }

// A gem's place in the list counts from 0.
pub data Choice { gem: Int, plan: Plan }

pub type ChoiceError = no_room | origin_outside(Int)

ChoiceError is Shown {
  fn text(self) -> Text {
    match self {
      :no_room => "no room"
      :origin_outside(gem) => "the gem at index {gem} doesn't hold the origin"
    }
  }
}

// The first of the gems whose own plan has the greatest volume. Those with no room are skipped.
pub fn Choice.best_of(crystal: Shape, gems: [Shape], allowance: Allowance) -> Choice
    fails ChoiceError {
  claim (fails :origin_outside(_)) == any gem in gems { not gem.holds_origin() }
  claim if fails :origin_outside(first) {
    0 <= first < gems.size
      and not gems[first].holds_origin()
      and every gem in gems[..first] { gem.holds_origin() }
  }

  claim if fails :no_room {
    every gem in gems { Plan.new(crystal, gem, allowance) fails :no_room }
  }

  // The plan is the one that its gem would get alone.
  claim if succeeds {
    0 <= result.gem < gems.size
      and identical(Plan.new(crystal, gems[result.gem], allowance), result.plan)
  }

  claim if succeeds {
    every at, gem in gems {
      if Plan.new(crystal, gem, allowance) returns plan { result.beats(at, plan, gems) }
    }
  }

  if gems.find_where(gem => not gem.holds_origin()) is some(at) { fail :origin_outside(at) }
  var best: Choice? = none, most = Integer.from_int(0)
  for at, gem in gems {
    invariant if best is some(choice) {
      0 <= choice.gem < at
        and identical(Plan.new(crystal, gems[choice.gem], allowance), choice.plan)
        and most.value() == bulk(gems[choice.gem], choice.plan)
    }

    invariant every done in 0..at {
      if Plan.new(crystal, gems[done], allowance) returns plan {
        best is some(choice) and choice.beats(done, plan, gems)
      }
    }

    // Every gem holds the origin, so this can only fail for want of room.
    plan = Plan.new(crystal, gem, allowance) catch _ { continue }
    volume = exact_volume(gem.six_volumes(), plan.size)
    if best is none or volume.compare(most) > 0 {
      (best, most) = (Choice { gem: at, plan }, volume)
    }
  }

  best else fail :no_room
}

// The gem at this place has no more volume under this plan, and less if it comes earlier.
spec fn Choice.beats(self, at: Int, plan: Plan, gems: [Shape]) -> Bool {
  require 0 <= at < gems.size, 0 <= @gem < gems.size

  (own, other) = (bulk(gems[@gem], @plan), bulk(gems[at], plan))
  other < own or (other == own and @gem <= at)
}

spec fn bulk(gem: Shape, plan: Plan) -> Int {
  gem.six_volumes() * plan.size * plan.size * plan.size
}
