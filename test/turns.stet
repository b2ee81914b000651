// Plans 500 turns of a 150-corner gem in a scan of 5,000 corners, and lists the best one's
// corners. A script isn't optimized, so it's bench/plans.stet that times this.

import gemfit { Choice, CuttingList, Plan, Shape }
import random
import ../tests/model/cuts { exact_place, nearest_keeping }
import ../tests/model/gaps { keeps }
import ../tests/stones { brilliant, scanned_crystal, turned }

data Wrong { about: Text }

const allowance = 50_000

fn main() {
  var rng = random.new(1)
  crystal = Shape.hull_of(scanned_crystal(edit rng, 6400))
  gems = List.filled_by(500, _ => Shape.hull_of(turned(edit rng, brilliant(151, 1.0), 3e6)))
  Choice { gem, plan } = Choice.best_of(crystal, gems, allowance)
  if plan != Plan.new(crystal, gems[gem], allowance) { fail Wrong { about: "the gem's own plan" } }
  if not keeps(crystal.faces, gems[gem].corners, plan.size, plan.shift, allowance) {
    fail Wrong { about: "the allowance" }
  }

  points = CuttingList.new(crystal, gems[gem], allowance).points
  for at, corner in gems[gem].corners {
    place = exact_place(corner, plan.size, plan.shift)
    if nearest_keeping(crystal.faces, place, allowance) != points[at] {
      fail Wrong { about: "the cutting list" }
    }
  }
}
