# gemfit
A Stet package for planning cuts in a convex stone. Given a shape's integer corners, it builds a Dobkin-Kirkpatrick hierarchy, and uses that to find the farthest corner in any direction in a few steps. It measures widths, tests whether a shifted gem fits in a crystal, and names the face that blocks it. It also plans the largest gem that a crystal holds, with room for the saw, and lists its corners as whole points. No verdict depends on rounding.

## Using it
Add it to your project with `stet add PATH/TO/gemfit stones/gemfit`. Your `stet release` then proves for itself the package's claims that your program relies on. That needs no extra steps, but the first release takes from 55 to 75 seconds on four cores, or up to five minutes of processor time. Later ones reuse the proofs, and take a few seconds.

```stet
import stones/gemfit { Direction, Point, Room, Shape }

fn pyramid(size: gemfit.Coordinate) -> Shape {
  Shape.new([
    Point { x: 0, y: 0, z: 0 },
    Point { x: size, y: 0, z: 0 },
    Point { x: 0, y: size, z: 0 },
    Point { x: 0, y: 0, z: size },
  ])
}

fn main() {
  crystal = pyramid(100)
  Console.print("{crystal.extreme(Direction { x: 1, y: 2, z: 3 })}")  // The corner (0, 0, 100)
  Console.print("{crystal.width(Direction { x: 0, y: 0, z: 5 }).to_float()}")  // 100

  // Make a room once for each gem, and then try as many shifts as you like.
  room = Room.new(crystal: crystal, gem: pyramid(40))
  for step in [Point { x: 20, y: 20, z: 20 }, Point { x: 20, y: 20, z: 21 }] {
    match room.check(step) {
      :fits => Console.print("It fits")  // The first only touches the slanted face.
      :blocked(block) => Console.print("Blocked by {crystal.faces[block.face].normal}")  // (1, 1, 1)
    }
  }
}
```

| Call | What it does |
|-|-|
| `Shape.new(corners)` | Builds a shape. It fails if the points are `:flat`, or if one is `:not_a_corner`, since that may be a dent. |
| `Shape.hull_of(points)` | Builds the smallest convex shape around any points that aren't flat. It fills in dents, so use it for a crystal only if you know that it's convex. |
| `shape.corners`, `.faces`, `.level_sizes` | A face has an outward `normal`, an `offset` and its `corners` in order. |
| `shape.extreme(direction)` | Returns a corner that's as far along the direction as any. |
| `shape.width(direction)` | Returns a `Distance`. Its `to_float()` is in your units, and its `scaled` is the exact width times the direction's length. |
| `Room.new(crystal, gem)` | Finds the gem's extreme corner toward each face of the crystal. |
| `room.check(shift)` | Returns `:fits`, or `:blocked` with the `face`, the gem's `corner` and its `overshoot`. Touching a face counts as fitting. |

The package is for convex stones alone. `Shape.new` only sees points, so it can't tell that a stone has a groove between two of its outer corners. It fills that in, and a gem may then be approved there.

Coordinates and shifts run from -10⁹ to 10⁹, which lets every face's normal fit in 64 bits. A direction is any three Ints that can be negated and aren't all 0. For numbers from outside, use `Point.of(x, y, z)` and `Direction.of(x, y, z)`, which return none for what's out of range.

## Planning
A *size* is a whole number of billionths, from 1 to 2 × 10¹⁸, so `full_size` is 1,000,000,000. The gem's corners are multiplied by it, without rounding, and then shifted by whole units. An *allowance* is the room to leave for the saw, from 0 to 10⁹ units. For numbers from outside, use `GemSize.of(n)` and `Allowance.of(n)`.

```stet
import stones/gemfit { Choice, Plan, Point, Room, Shape, full_size }

// This uses `pyramid` from above.
fn main() {
  (crystal, gem) = (pyramid(100), pyramid(40))
  clearance = Room.new(crystal, gem).clearance(full_size, Point { x: 15, y: 16, z: 17 })
  Console.print(clearance.gap.to_float().to_fixed(3))  // 6.928, to the slanted face
  Console.print("{clearance.keeps(6)}, {clearance.keeps(7)}")  // true, false

  plan = Plan.new(crystal, gem, allowance: 5)
  Console.print("{plan.size} at {plan.shift}")  // 1833493649 at (6, 6, 6)

  upside_down = Shape.new(gem.corners.map(p => Point { x: p.x, y: -p.y, z: -p.z }))
  best = Choice.best_of(crystal, [upside_down, gem], allowance: 5)
  Console.print("Gem {best.gem} takes {best.plan.share.to_fixed(2)}")  // Gem 1 takes 0.39
}
```

| Call | What it does |
|-|-|
| `room.clearance(size, shift)` | Returns the first `face` that has the least `gap`, and the gem's `corner` toward it, as it is in the gem. The gap is negative beyond the face. Its `to_float()` is in your units, and its `scaled` is a `big.Integer`: the exact gap in billionths, times the length of the face's normal. |
| `clearance.keeps(allowance)` | Says whether every gap is at least the allowance. |
| `Plan.new(crystal, gem, allowance)` | Returns a `size` and a `shift` that keep the allowance, their `clearance`, and as decimals the sized gem's `volume` and its `share` of the crystal. It fails with `:no_room`, or with `:origin_outside` unless `gem.holds_origin()`. |
| `Choice.best_of(crystal, gems, allowance)` | Returns the `plan` with the greatest volume, and its `gem`'s index, from 0. A tie goes to the first, and gems with no room are skipped. It fails with `:no_room` if none is left, or with `:origin_outside(index)` for the first gem that doesn't hold the origin. |

No size that's larger than a plan's keeps the allowance plus one unit, even at a fractional shift. Likewise, `:no_room` means that no size keeps the allowance plus one unit. A gem that could slide is put as far as it goes toward +x, then +y, then +z.

**Whole shifts cost up to one part in r.** Take the largest gem that keeps the allowance at any shift, even a fractional one. If it holds a ball of radius r units, the plan's size falls short of its size by at most one part in r, plus one billionth. "No room" counts as the size 0. So a gem that's only a few units thick may be lost altogether, however wide it is. Your units are too coarse if you can't spare one part in r: to lose at most 0.1%, choose them so that the gem holds a ball of radius 1,000.

For example, take the gem (0, 0, 0), (1000, 0, 0), (0, 1000, 0) and (0, 0, 1), and the allowance 10. The size 980,000,000 keeps that in a box of 1000 × 1000 × 22, but the plan has the size 1,000,000, and in a box 21 high there's "no room". In units 1,000 times as fine, both plans have the size 979,999,000.

demo/main.stet plans a round gem in a grown crystal. Build it with `stet build demo/main.stet -o tmp/demo`, and run `tmp/demo`.

## Cutting lists
A saw takes only whole units. A *cutting list* gives the planned gem's corners as whole points, in the crystal's coordinates.

```stet
import stones/gemfit { CuttingList, Point, Shape }

// This uses `pyramid` from above.
fn main() {
  list = CuttingList.new(pyramid(100), pyramid(40), allowance: 5)
  for point in list.points {
    // (6, 6, 6), (6, 6, 79), (6, 79, 6) and (79, 6, 6)
    Console.print("({point.x}, {point.y}, {point.z})")
  }

  Console.print("{list.greatest_move}")  // 0.33974596
}
```

| Call | What it does |
|-|-|
| `CuttingList.new(crystal, gem, allowance)` | Returns the `plan` that `Plan.new` gives, or fails as that does. Its `points` has one for each of `gem.corners`, in that order, even if some are the same. Its `greatest_move` is the longest distance from a corner's exact place to its point, in your units, rounded up. |
| `CuttingList.new(crystal, gems[best.gem], allowance)` | Returns the list for `best.plan`, the best of several. |

Every point keeps the allowance, so the gem that's cut to the list does too. A corner goes to the nearest whole point that keeps it, if there's one within 50 units of its exact place. Exactly 50 counts as within, and a tie goes to the first by x, then y, then z. There's nearly always one within 2 units, but a very sharp tip or edge of the crystal may have none within 50. The corner then goes to one that's farther in, which may be far from the nearest, and can be millions of units away in a sliver. Such a list isn't refused, so look at `greatest_move`.

## Speed
All of these are on one core of a shared EPYC with AVX-512. Runs differ by up to a factor of two.

bench/batch.stet is a planner's batch. Each of 40 crystals has up to 20,000 points, and is asked for 50,000 extreme corners and 50,000 widths. Then 100 gems are each tried in it at 5,000 shifts. That takes 2.7 s in the package, and peaks at under 14 MB.

| Building a crystal | `extreme` | `width` | Building a gem | `Room.new` | `check` |
|-:|-:|-:|-:|-:|-:|
| 12 ms | 60 ns | 85 ns | 110 µs | 70 µs | 60 ns |

bench/main.stet times a round stone of any size.

| Corners | Building the shape | `extreme` | A scan of the corners | `Room.new` | `check` | A scan of the faces |
|-:|-:|-:|-:|-:|-:|-:|
| 100 | 0.2 ms | 76 ns | 340 ns | 16 µs | 36 ns | 420 ns |
| 10,000 | 15 ms | 70 ns | 28 µs | 0.14 ms | 68 ns | 43 µs |
| 1,000,000 | 5 s | 460 ns | 2.8 ms | 62 ms | 2.8 µs | 4.6 ms |

The largest run peaks at 710 MB. Building a shape takes about n log n steps. An awkward one, such as a fine rim under a tiny table, can take several times as long as a round stone of as many points. `extreme` takes about log n steps, or log² n where very many edges meet at a tip. `check` skips groups of faces that the gem is well clear of, so it's slowest when the gem nearly touches most of them. A room takes about 60 bytes for each of the crystal's faces.

The searches compare rounded numbers, sixteen at a time, with a margin for the rounding. Whatever is within the margin is settled in exact integers, so a tie takes longer but gets the same answer.

bench/plans.stet chooses among 500 turns of a 151-corner gem in a scan of about 5,000 corners, which takes 1 s. Most of that is each plan's `clearance`, which measures every face in big integers, and takes 1.3 ms there. So `check` is still the call for trying many shifts. One plan in a round stone of 1,000,000 corners takes 0.4 s, or 0.9 s if the gem has as many.

The best turn's cutting list takes 7 ms. A list skips groups of faces that a corner is well clear of. With its plan, it takes 0.2 s for a round gem of 40,000 corners in a round stone of as many, and 1.5 s for 10,000 in 1,000,000. A corner with no point within 50 units is compared with every face, so the slowest that were found for 150 corners in 5,000 take 0.3 s, in a thin lens.

## What's proved
proved.stet has the main claims. These things that they rest on aren't proved:
- **That an extreme corner is the farthest** is only tested. So the lines with a * are proved for a gem of up to 256 corners. For a larger gem, they hold if its extreme corners are right.
- **That a shape has the right `faces`** is only tested, apart from a check that they close up. So is that `Shape.hull_of` keeps the right `corners`. Below, "face" and "corner" mean those that the shape lists.
- **That a call returns,** and doesn't panic or run forever, is only tested. Some lines rest on the checks in the next section, which panic if they fail.
- **The decimals** are only tested. What's proved of a width, an overshoot or a gap is its exact `scaled`.

**Placements**
- An approved gem has every corner within every face. *
- A gem that fits is never refused. A refusal names one of the gem's corners, and a face that it's beyond by exactly the overshoot.
- That face is the first that's crossed, and no corner is farther beyond it. *

**Clearances**
- A clearance names one of the gem's corners and a face, and has the exact gap between them.
- That's the least gap of any corner to any face, and a tie goes to the first face. *
- A placement that keeps an allowance is always said to.
- A placement that's said to keep an allowance has every corner at least that far within every face. *
- At full size, the gap is negative exactly when `check` refuses.

**Plans**
- A plan has every corner at least the allowance within every face, and its clearance is that of its own size and shift. *
- At a plan's shift, one billionth more doesn't keep the allowance, unless the size is already the greatest, 2 × 10¹⁸. That no other shift does much better is checked on every call, as the next section says.
- A plan falls short of any size that keeps the allowance, at any shift, by at most one part in r plus one billionth, if the gem holds a ball of radius r at that size. So does "no room", as the size 0. This rests on that same check.
- A gem is refused with `:origin_outside` exactly when the origin is beyond one of its faces. `Choice.best_of` refuses exactly when it's given such a gem, and names the first.
- The best of several has the plan that its gem would get alone. It's "no room" only if every gem would get that.
- No other gem's plan has more volume, and a tie goes to the first. Measuring each gem's volume at full size is only tested.

**Cutting lists**
- A list has the plan that `Plan.new` gives. There's no list exactly when there's no plan, and the reason is the same.
- It has one point for each corner, and each point is at least the allowance within every face.
- If a whole point within 50 units of a corner's exact place keeps the allowance, the corner goes to the nearest such point, and a tie goes to the first by x, then y, then z. If none does, nothing is proved about how far it moves.
- A corner whose exact place is a whole point is given as it is. *
- The longest move is found exactly. That `greatest_move`, its decimal, is never less is only tested.

**Shapes**
- The extreme corner is one of the shape's corners. Each of those, and each corner of a face, is one of the points that you gave.
- If `Shape.new` succeeds, its corners are exactly the points that you gave.
- A width is exactly the gap between the extreme corners in two opposite directions, however large the numbers are. It's the true width only if those are the farthest.
- Where the search for an extreme corner compares rounded numbers, the rounding never makes it pass over a farther corner. That the hierarchy gives it the right corners to compare is only tested.

## What's checked at run time
If one of these failed, the call would panic, and give no answer.

- **The faces close up.** Each edge of a face is also an edge of another face, where it runs the other way, and the surface bends inward there. Each corner of a face is in its plane. This is checked exactly whenever a shape is built, and it's proved that the check means all of that.
- **No larger gem fits with one more unit to spare,** and none at all if the answer is "no room". The search for a plan isn't proved. It ends with four faces and a weight for each, which are checked exactly on every call. It's proved that the check rules out every larger size, at every whole or fractional shift, for a gem of any number of corners.
- The whole-number square root that sets a face's allowance, in a plan or a cutting list, is right.
- Where two corners of a gem of up to 256 are nearly level toward a face, `Room.new` asks the hierarchy, and checks its answer exactly. The proofs for such gems rest on that check.
- Each corner that a search may start from is within the shape's bounds, which the margins for rounding rest on.
- Where an index or a sum isn't proved to fit, it's checked, so nothing wraps.

## What's only tested
- **That the extreme corner really is the farthest.** Widths rest on this, and so do the approval, the clearance and the planned allowance of a gem of more than 256 corners.
- **That every point that you gave is within every face of its shape,** and that `Shape.hull_of` keeps just the true corners. So a gem that's made by `hull_of` is only proved to fit by the corners that it kept.
- That the search for a plan ends, and passes its check. Its floats only choose which faces to look at exactly, with a margin, and tests fail if that's made 0.
- That a plan doesn't depend on the order of the points, and which way a gem slides.
- That a list's `greatest_move` is never less than the true one, and only a hair more. It's raised until an exact comparison says that it's enough.
- That a point is found when none within 50 units keeps the allowance. That it's within a few times the least possible move is tested only for an edge that runs along an axis, and needn't be so for a slanted one.
- That a list doesn't depend on the order of the points.
- That a list is quick. test/fine.stet times fine gems, and test/sharp.stet times thin lenses.
- A shape's exact volume, and the decimals for a gap, a volume and a share.
- That `Shape.new` accepts the corners of any convex shape, and refuses a dent.
- The margin for rounding in the hull and in the levels (`doubt_within`). Tests compare the rounded rises with exact ones, and fail if it's made 0.
- That a level never drops two neighbors.
- That no shape takes far longer to build than a ball of as many points. test/growth.stet times 25 awkward ones.
- That a search takes few steps. On the shapes that were tried, no way down the levels takes more than 40 + b² comparisons, where the number of corners has b bits. That's counted on eight kinds of generated shape, on cones of 3 to 129 sides, on 944 gems with small tops, and on 16 awkward shapes of up to 100,000 corners.

The tests compare the package with tests/plain.tests, which tries every corner and every plane through three points, and with tests/model, a plain version in exact integers whose every answer it has to match. They include ties, points that are in line or in one plane, and coordinates at the limits. test/same.stet compares it with the model on stones of up to 45,000 points, and test/large.stet makes cheaper checks on the 16 awkward shapes. Where the quick way to a hull would take too long, the package uses a shuffled one, whose faces and ties are in another order than the model's. So those shapes get just the cheaper checks.

Clearances and plans are compared with tests/model/gaps.stet, which measures every corner to every face, and with tests/model/shifts.stet, which looks for a larger gem wherever three planes meet. Cutting lists are compared with tests/model/cuts.stet, which tries every whole point within 50 units of each corner. test/large.stet plans and lists a gem in each awkward shape, and test/turns.stet plans 500 turns in a scan, and lists the best.

Some margins matter so rarely that no test notices if they're made 0, but a proof then fails. So run `stet prove` as well as `stet test` after a change. A proof that needs a long search can pass here and fail in an importer, so run slow/importers.sh too, above all after `stet prove --prune`. It releases the examples above, and a program for each call in the tables.

## Where things are
geometry/ has the exact and the rounded arithmetic, the quick hull and the shuffled one, their faces and edges, and the check that they close up. search/ has the searches, which shape.stet and room.stet put together. Each has a folder proofs/ for its lemmas, and geometry/proofs/rough.stet says how a rounding error is bounded.

| For | Files in search/ |
|-|-|
| Extreme corners | levels.stet simplifies a shape, and lists.stet packs the levels, with fan.stet for tips. zones.stet says in which level a search starts, and hierarchy.stet runs it. |
| Placements | cluster.stet orders the faces, and walls.stet packs them. contacts.stet finds the gem's corner toward each, with contest.stet. sieve.stet finds the face that blocks it, and skips the groups that bounds.stet rules out. |

plan.stet makes a plan, and choice.stet picks among several. In planning/, limit.stet says what one face allows, peak.stet finds the best fractional placement with the steps in simplex.stet, and ceiling.stet checks that nothing beats it. cutting.stet makes a cutting list, for which planning/place.stet has a corner's exact place, and planning/core.stet finds a whole point that keeps the allowance. That uses border.stet for one face, bundle.stet to skip many, column.stet to search a box, and cube.stet to look farther. Exact gaps are in geometry/gap.stet, and proofs/proved.stet has the lemmas for proved.stet.
