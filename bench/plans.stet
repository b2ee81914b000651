// Times the planning of 500 turns of one gem in a scan, and the best one's cutting list. The one
// argument is how many points the scan has, of which some aren't corners.

import gemfit { Choice, CuttingList, Plan, Room, Shape }
import random
import ../tests/stones { brilliant, scanned_crystal, turned }

const turns = 500
const allowance = 50_000

fn main() {
  var rng = random.new(1)
  crystal = Shape.hull_of(scanned_crystal(edit rng, Env.args().first()?.to_int() else 6400))
  gems = List.filled_by(turns, _ => Shape.hull_of(turned(edit rng, brilliant(151, 1.0), 3e6)))
  Console.print("{turns} turns of {gems[0].corners.size} corners in {crystal.corners.size}")

  var start = Clock.monotonic()
  Choice { gem, plan } = Choice.best_of(crystal, gems, allowance)
  Console.print("best of all: {Clock.monotonic() - start}, gem {gem} at the size {plan.size}")

  room = Room.new(crystal, gems[gem])
  start = Clock.monotonic()
  var kept = 0
  for more in 0..100 {
    kept += Int(room.clearance(plan.size + more, plan.shift).keeps(allowance))
  }

  Console.print("a clearance: {(Clock.monotonic() - start) / 100}, {kept} of 100 kept")

  start = Clock.monotonic()
  list = CuttingList.new(crystal, gems[gem], allowance)
  Console.print("a cutting list: {Clock.monotonic() - start}, moved by {list.greatest_move}")
}
