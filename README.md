# gemfit
gemfit is a Stet package for planning how to cut a gem from a crystal. You give it the corners of both as whole numbers. It finds the largest gem of that cut that the crystal holds with room for the saw, and lists the points to set the saw by. It can also find a stone's farthest corner in any direction, measure its width, and quickly test whether a gem fits at a given place. No verdict depends on rounding.

Add it to your project with `stet add PATH/TO/gemfit stones/gemfit`. Your first `stet release` proves the package's claims for itself, which takes one to two minutes on four cores, or about five minutes of processor time. Later releases take a few seconds.

## From a crystal to a cutting list
This is a whole program. It plans a small pyramid in a larger one, with an *allowance* of 5 units between the gem and every face of the crystal.

```stet
import stones/gemfit { CuttingList, Point, Shape }

fn main() {
  crystal = Shape.new([
    Point { x: 0, y: 0, z: 0 },
    Point { x: 100, y: 0, z: 0 },
    Point { x: 0, y: 100, z: 0 },
    Point { x: 0, y: 0, z: 100 },
  ])

  gem = Shape.new([
    Point { x: 0, y: 0, z: 0 },
    Point { x: 40, y: 0, z: 0 },
    Point { x: 0, y: 40, z: 0 },
    Point { x: 0, y: 0, z: 40 },
  ])

  list = CuttingList.new(crystal, gem, allowance: 5)
  Console.print("The size is {list.plan.size} billionths, at {list.plan.shift}.")
  for point in list.points {
    Console.print("Cut at ({point.x}, {point.y}, {point.z}).")
  }

  Console.print("No corner moved more than {list.greatest_move} units.")
}
```

It prints this.

```text
The size is 1833493649 billionths, at Point { x: 6, y: 6, z: 6 }.
Cut at (6, 6, 6).
Cut at (6, 6, 79).
Cut at (6, 79, 6).
Cut at (79, 6, 6).
No corner moved more than 0.33974596 units.
```

A *plan* multiplies the gem's corners by a *size*, which is counted in billionths, and then adds a whole *shift*. So this gem grows to about 1.83 times the size that was given. It grows from the origin, which has to be inside it or on its surface. It's never turned, so give each turn as another shape. If it could slide, it goes as far as it can toward +x, then +y, then +z, which leaves the spare stone in one piece.

A saw takes only whole units, so the *cutting list* moves each planned corner to a whole point that keeps the allowance.

| Call | What it does |
|-|-|
| `Shape.new(corners)` | Builds a shape, which has `corners`, `faces` and its hierarchy's `level_sizes`. A face has an outward `normal`, an `offset` and its `corners` in order. The call fails if the points are `:flat`, or if one is `:not_a_corner`, since that may be a dent. |
| `Shape.hull_of(points)` | Builds the smallest convex shape around any points that aren't flat. It fills in dents. |
| `Plan.new(crystal, gem, allowance)` | Returns the `size` and `shift`, their `clearance`, and the gem's `volume` and `share` of the crystal. It fails with `:no_room`, or with `:origin_outside` unless `gem.holds_origin()`. |
| `Choice.best_of(crystal, gems, allowance)` | Returns the `plan` with the greatest volume, and its `gem`'s index. It skips gems with no room, and fails with `:no_room` if none is left. It fails with `:origin_outside(index)` if a gem doesn't hold the origin. |
| `CuttingList.new(crystal, gem, allowance)` | Returns the `plan` that `Plan.new` gives, or fails as that does. Its `points` has one for each of `gem.corners`, in that order, even if some are the same. Its `greatest_move` is the farthest that a corner moved, rounded up. |

## Trying a placement of your own
Make a `Room` once for a crystal and a gem, and then try as many shifts as you like.

| Call | What it does |
|-|-|
| `Room.new(crystal, gem)` | Finds the gem's extreme corner toward each face of the crystal. |
| `room.check(shift)` | Returns `:fits`, or `:blocked` with the index of the `face`, the gem's `corner` and its `overshoot`. Touching a face counts as fitting. |
| `room.clearance(size, shift)` | Returns the `face` with the least `gap`, and the gem's `corner` toward it, before it's sized or shifted. The gap is negative beyond the face. `full_size` is the size of the gem as it was given. |
| `clearance.keeps(allowance)` | Says whether every gap is at least the allowance. |
| `shape.extreme(direction)` | Returns a corner that's as far along the direction as any. |
| `shape.width(direction)` | Returns the distance between the two planes that hold the shape along the direction. |

For a width, an overshoot or a gap, `to_float()` is in your units. Its `scaled` is exact: it's the distance times the length of the direction or the face's normal, and for a gap it's in billionths.

Among 10,000 corners, `extreme` and `check` each take about 70 ns. Among 5,000, a clearance or a plan takes about 2 ms, and a cutting list about 7 ms.

## Limits
**Stones have to be convex.** `Shape.new` only sees points, so it can't tell that a stone has a groove between two of its outer corners. It fills that in, and a gem may then be approved there.

**Numbers have ranges.** Coordinates and shifts run from -10⁹ to 10⁹, sizes from 1 to 2 × 10¹⁸, and allowances from 0 to 10⁹. A direction is any three Ints that can be negated and aren't all 0. For numbers from outside, use `Point.of`, `GemSize.of`, `Allowance.of` and `Direction.of`, which return none for what's out of range.

**Whole shifts cost up to one part in r.** Take the largest gem that keeps the allowance at any shift, even a fractional one. If it holds a ball of radius r units, the plan's size falls short of its size by at most one part in r, plus one billionth. "No room" counts as the size 0. So a gem that's only a few units thick may be lost altogether, however wide it is. To lose at most 0.1%, choose units so fine that the gem holds a ball of radius 1,000.

**A corner gets its nearest point only within 50 units.** There's nearly always a whole point within 2 units that keeps the allowance, but a very sharp tip or edge of the crystal may have none within 50. The corner then goes to a point farther in, which may not be the nearest, and can be millions of units away in a sliver. Such a list isn't refused, so look at `greatest_move`.

**Some proofs stop at 256 corners.** The promises with a * below are proved for a gem of up to 256 corners. For a larger gem they hold if its extreme corners are right, which is only tested.

## What's proved
Each promise ends with the function that claims it, which is in proved.stet unless it's one of the calls above. The promises are about calls that return, and "face" and "corner" mean those that a shape lists.

**Shapes**
- The extreme corner, and each corner of a face, is one of the points that you gave (`corners_are_given_points`).
- If `Shape.new` succeeds, its corners are exactly the points that you gave (`Shape.new`).
- A width is exactly the gap between the extreme corners in two opposite directions (`Shape.width`).

**Placements**
- An approved gem has every corner within every face, and a refusal names the first face that's crossed* (`no_crossed_face_is_missed`, `gem_is_approved_just_if_it_fits`).
- A gem that fits is never refused (`fitting_gem_is_never_refused`).
- A refusal names one of the gem's corners, as it was before the shift, and a face that the shift puts it beyond by exactly the overshoot (`refusal_is_real`).
- No corner is farther beyond that face* (`refusal_names_farthest_corner`).

**Clearances**
- A clearance has the exact gap between one of the gem's corners and a face. That's the least gap, and a tie goes to the first face* (`clearance_is_exact_and_least`).
- A placement that keeps an allowance is always said to. One that's said to really does* (`clearance_keeps_just_if_gem_does`).
- At full size, the gap is negative exactly when `check` refuses (`gap_is_negative_just_if_refused`).

**Plans**
- A plan keeps the allowance at every corner, and has the clearance of its own size and shift* (`plan_keeps_allowance`).
- At a plan's shift, one billionth more doesn't keep the allowance, unless the size is already the greatest (`plan_cannot_grow_at_its_shift`).
- No larger gem keeps the allowance plus one unit at any shift, and after "no room" no gem does. The search isn't proved, so this is checked on every call, by a check that is (`no_larger_gem_has_a_unit_to_spare`). The limit of one part in r rests on the same check (`plan_loses_one_part_in_r`).
- A gem is refused with `:origin_outside` exactly when the origin is beyond one of its faces (`plan_needs_the_origin`).
- The best of several gems has the plan that it would get alone. No other gem's plan has more volume, and a tie goes to the first. A refusal names the first gem that doesn't hold the origin, and "no room" means that every gem would get that (`Choice.best_of`).

**Cutting lists**
- A list has one point for each corner, and each keeps the allowance from every face (`listed_points_keep_allowance`).
- A corner whose exact place is a whole point isn't moved* (`whole_corner_is_not_moved`).
- If a whole point within 50 units of a corner's exact place keeps the allowance, the corner goes to the nearest such point. Exactly 50 counts, and a tie goes to the first by x, then y, then z (`CuttingList.is_nearest_within_50_units`, in cutting.stet).
- A list has the plan or the failure that `Plan.new` gives, and its longest move is found exactly (`CuttingList.new`).

Some of these rest on further checks that the calls make as they run, and a call panics if one fails. Those check that a shape's faces close up, that a square root is right, that a search starts within the shape, and that a close call between two corners was settled rightly.

## What's only tested
- It's only tested that the extreme corner really is the farthest. Widths rest on that, and so do the promises with a * for a gem of over 256 corners. It's proved only that rounding never makes the search pass over a farther corner.
- It's only tested that a shape has the right faces, that `Shape.hull_of` keeps the right corners, and that `Shape.new` accepts every convex shape and refuses a dent.
- Volumes are only tested, including those that the best of several is chosen by. So are all decimals, and that `greatest_move` is never too small.
- It's only tested that a call returns, that it's quick, that the order of the points doesn't matter, and which way a gem slides.
- Nothing is proved about how far a corner moves if no point within 50 units keeps the allowance.

The tests compare the package with slow, plain versions, on ties, awkward shapes and numbers at the limits.

## Working on the package
The top folder has the public calls, which gemfit.stet gathers. A folder's proofs/ has its lemmas, and NOTES.md has the rules that must always hold.

| Folder | What it has |
|-|-|
| geometry/ | Exact and rounded arithmetic, and hulls. |
| search/ | The Dobkin-Kirkpatrick hierarchy for extreme corners, and the search for a face that blocks a gem. |
| planning/ | The search for a plan, and its check. |
| rounding/ | The searches for a corner's whole point. |
| tests/ | Tests of the public calls, with the shared helpers and the plain versions. A module's own tests are beside it. |
| test/ | Scripts for large and timed runs, which only `stet test --scripts` runs. |
| demo/, bench/ | A round gem in a grown crystal, and the benchmarks. |

After a change, run `stet prove` as well as `stet test --scripts`, since only a proof notices some mistakes in the margins for rounding. Run slow/importers.sh too, above all after `stet prove --prune`, since a proof can pass here and fail in a program that imports the package.
