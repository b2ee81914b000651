# gemfit
A Stet package for planning cuts in a convex stone. Given a shape's integer corners, it builds a Dobkin-Kirkpatrick hierarchy, and uses that to find the farthest corner in any direction in a few steps. It measures widths, tests whether a shifted gem fits in a crystal, and names the face that blocks it. No verdict depends on rounding.

## Using it
Add it to your project with `stet add PATH/TO/gemfit stones/gemfit`.

```stet
import stones/gemfit { Direction, Point, Room, Shape }

fn pyramid(size: gemfit.Coordinate) -> Shape {
  Shape.new([
    Point { x: 0, y: 0, z: 0 },
    Point { x: size, y: 0, z: 0 },
    Point { x: 0, y: size, z: 0 },
    Point { x: 0, y: 0, z: size },
  ])
}

fn main() {
  crystal = pyramid(100)
  Console.print("{crystal.extreme(Direction { x: 1, y: 2, z: 3 })}")  // The corner (0, 0, 100)
  Console.print("{crystal.width(Direction { x: 0, y: 0, z: 5 }).to_float()}")  // 100

  // Make a room once for each gem, and then try as many shifts as you like.
  room = Room.new(crystal: crystal, gem: pyramid(40))
  for step in [Point { x: 20, y: 20, z: 20 }, Point { x: 20, y: 20, z: 21 }] {
    match room.check(step) {
      :fits => Console.print("It fits")  // The first only touches the slanted face.
      :blocked(block) => Console.print("Blocked by {crystal.faces[block.face].normal}")  // (1, 1, 1)
    }
  }
}
```

| Call | What it does |
|-|-|
| `Shape.new(corners)` | Builds a shape. It fails if the points are `:flat`, or if one is `:not_a_corner`, since that may be a dent. |
| `Shape.hull_of(points)` | Builds the smallest convex shape around any points that aren't flat. It fills in dents, so use it for a crystal only if you know that it's convex. |
| `shape.corners`, `.faces`, `.level_sizes` | A face has an outward `normal`, an `offset` and its `corners` in order. |
| `shape.extreme(direction)` | Returns a corner that's as far along the direction as any. |
| `shape.width(direction)` | Returns a `Distance`. Its `to_float()` is in your units, and its `scaled` is the exact width times the direction's length. |
| `Room.new(crystal, gem)` | Finds the gem's extreme corner toward each face of the crystal. |
| `room.check(shift)` | Returns `:fits`, or `:blocked` with the `face`, the gem's `corner` and its `overshoot`. Touching a face counts as fitting. |

Coordinates and shifts run from -10⁹ to 10⁹, which lets every face's normal fit in 64 bits. A direction is any three Ints that can be negated and aren't all 0. For numbers from outside, use `Point.of(x, y, z)` and `Direction.of(x, y, z)`, which return none for what's out of range.

demo/main.stet places a round gem in a grown crystal. Build it with `stet build demo/main.stet -o tmp/demo`, and run `tmp/demo`.

## Speed
All of these are on one core of a shared Xeon with AVX-512. Runs differ by up to a factor of two, and AVX2 is about a tenth slower.

bench/batch.stet is a planner's batch. Each of 40 crystals has up to 20,000 points, and is asked for 50,000 extreme corners and 50,000 widths. Then 100 gems are each tried in it at 5,000 shifts. That takes 4.5 s in the package, and peaks at 13.5 MB.

| Building a crystal | `extreme` | `width` | Building a gem | `Room.new` | `check` |
|-:|-:|-:|-:|-:|-:|
| 17 ms | 90 ns | 125 ns | 175 µs | 170 µs | 100 ns |

bench/main.stet times a round stone of any size.

| Corners | Building the shape | `extreme` | A scan of the corners | `Room.new` | `check` | A scan of the faces |
|-:|-:|-:|-:|-:|-:|-:|
| 100 | 0.3 ms | 100 ns | 410 ns | 16 µs | 56 ns | 690 ns |
| 10,000 | 24 ms | 120 ns | 42 µs | 0.3 ms | 85 ns | 73 µs |
| 1,000,000 | 7 s | 530 ns | 4.6 ms | 48 ms | 3.4 µs | 15 ms |

The largest run peaks at 710 MB. `extreme` takes about log n steps, or log² n where very many edges meet at a tip. `check` skips groups of faces that the gem is well clear of, so it's slowest when the gem nearly touches most of them. A room takes about 60 bytes for each of the crystal's faces.

The searches compare rounded numbers, sixteen at a time, with a margin for the rounding. Whatever is within the margin is settled in exact integers, so a tie takes longer but gets the same answer.

## What's proved
- A placement is refused only if the corner that's named is beyond the face that's named, by exactly the overshoot that's given (proved.stet).
- A point's height along a direction is exact, and can't overflow.
- A width is exactly the gap between the extreme corners in two opposite directions.
- If `Shape.new` succeeds, every point that you gave is in the shape's `corners`.

## What's only tested
**That an approved gem is within every face, that the extreme corner really is the farthest, and that a shape's corners and faces are the right ones, is only tested.** So is that a refusal names the first face that's crossed, and the gem's extreme corner toward it. All of these rest on the margins for rounding, which comments in the code account for, but which aren't proved.

The tests compare the package with tests/plain.tests, which tries every corner and every plane through three points, and with tests/model, a plain version in exact integers whose every answer it has to match. They include ties, points that are in line or in one plane, and coordinates at the limits. test/same.stet compares it with the model on stones of up to 45,000 points, and test/large.stet makes cheaper checks on awkward shapes of up to 100,000 corners.

It's also only tested that a level never drops two neighbors, and that no way down the levels takes more than 128 comparisons on four shapes of 2,000 corners. Where an index or a sum isn't proved to fit, it's checked at run time, so nothing wraps.

## Where things are
geometry/ has the exact and the rounded arithmetic, the hull, and its faces and edges. search/ has the rest, which shape.stet and room.stet put together.

| For | Files in search/ |
|-|-|
| Extreme corners | levels.stet simplifies a shape, and lists.stet packs the levels, with fan.stet for tips. zones.stet says in which level a search starts, and hierarchy.stet runs it. |
| Placements | cluster.stet orders the faces, and walls.stet packs them. contacts.stet finds the gem's corner toward each, and sieve.stet finds the face that blocks it. |
