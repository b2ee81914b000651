# gemfit
A Stet package for planning cuts in a convex stone. Given a shape's integer corners, it builds a Dobkin-Kirkpatrick hierarchy, and uses that to find the farthest corner in any direction in a few steps. It measures widths, tests whether a shifted gem fits in a crystal, and names the face that blocks it. No verdict depends on rounding.

## Using it
Add it to your project with `stet add PATH/TO/gemfit stones/gemfit`.

```stet
import stones/gemfit { Direction, Point, Room, Shape }

fn pyramid(size: gemfit.Coordinate) -> Shape {
  Shape.new([
    Point { x: 0, y: 0, z: 0 },
    Point { x: size, y: 0, z: 0 },
    Point { x: 0, y: size, z: 0 },
    Point { x: 0, y: 0, z: size },
  ])
}

fn main() {
  crystal = pyramid(100)
  Console.print("{crystal.extreme(Direction { x: 1, y: 2, z: 3 })}")  // The corner (0, 0, 100)
  Console.print("{crystal.width(Direction { x: 0, y: 0, z: 5 }).to_float()}")  // 100

  // Make a room once for each gem, and then try as many shifts as you like.
  room = Room.new(crystal: crystal, gem: pyramid(40))
  for step in [Point { x: 20, y: 20, z: 20 }, Point { x: 20, y: 20, z: 21 }] {
    match room.check(step) {
      :fits => Console.print("It fits")  // The first only touches the slanted face.
      :blocked(block) => Console.print("Blocked by {crystal.faces[block.face].normal}")  // (1, 1, 1)
    }
  }
}
```

| Call | What it does |
|-|-|
| `Shape.new(corners)` | Builds a shape. It fails if the points are `:flat`, or if one is `:not_a_corner`, since that may be a dent. |
| `Shape.hull_of(points)` | Builds the smallest convex shape around any points that aren't flat. It fills in dents, so use it for a crystal only if you know that it's convex. |
| `shape.corners`, `.faces`, `.level_sizes` | A face has an outward `normal`, an `offset` and its `corners` in order. |
| `shape.extreme(direction)` | Returns a corner that's as far along the direction as any. |
| `shape.width(direction)` | Returns a `Distance`. Its `to_float()` is in your units, and its `scaled` is the exact width times the direction's length. |
| `Room.new(crystal, gem)` | Finds the gem's extreme corner toward each face of the crystal. |
| `room.check(shift)` | Returns `:fits`, or `:blocked` with the `face`, the gem's `corner` and its `overshoot`. Touching a face counts as fitting. |

Coordinates and shifts run from -10⁹ to 10⁹, which lets every face's normal fit in 64 bits. A direction is any three Ints that can be negated and aren't all 0. For numbers from outside, use `Point.of(x, y, z)` and `Direction.of(x, y, z)`, which return none for what's out of range.

demo/main.stet places a round gem in a grown crystal. Build it with `stet build demo/main.stet -o tmp/demo`, and run `tmp/demo`.

## Speed
These are from bench/main.stet, on one core of a shared Xeon, for a round stone. Runs differ by up to a factor of two.

| Corners | Building the shape | `extreme` | A scan of the corners | `Room.new` | `check` | A scan of the faces |
|-:|-:|-:|-:|-:|-:|-:|
| 100 | 0.5 ms | 120 ns | 490 ns | 35 µs | 75 ns | 660 ns |
| 10,000 | 60 ms | 220 ns | 36 µs | 2.5 ms | 360 ns | 71 µs |
| 1,000,000 | 14 s | 1.3 µs | 4 ms | 270 ms | 3.6 µs | 12 ms |

The largest run peaks at 660 MB. `extreme` takes about log n steps, or log² n where very many edges meet at a tip. `check` skips groups of faces that the gem is well clear of, so it's slowest when the gem nearly touches most of them.

## What's proved
- A placement is approved only if the gem's extreme corner toward each of the crystal's faces, and every point that's no farther, stays within that face. It's refused only if the extreme corner is beyond the face that's named, by exactly the overshoot that's given (proved.stet). No face is wrongly skipped.
- A point's height along a direction is exact, and can't overflow. The 64-bit shortcut for comparing two corners gives the exact answer too, provided that the shape's bounding box is right.
- A width is exactly the gap between the extreme corners in two opposite directions.
- If `Shape.new` succeeds, every point that you gave is in the shape's `corners`.

## What's only tested
**That the extreme corner really is the farthest, and that a shape's corners and faces are the right ones, is only tested.** The verdicts and widths rest on both. The tests compare them with a plain version that tries every corner and every plane through three points. They include ties, points that are in line or in one plane, and coordinates at the limits. test/large.stet makes cheaper checks on awkward shapes of up to 100,000 corners.

It's also only tested that a level never drops two neighbors, that a shape's bounding box is right, and that no search takes more than 128 comparisons on four shapes of 2,000 corners. Where an index or a sum isn't proved to fit, it's checked at run time, so nothing wraps.

## Where things are
geometry/ has the arithmetic, the hull and its faces. In search/, levels.stet simplifies a shape, hierarchy.stet packs and searches the levels, and walls.stet finds the face that blocks a gem. shape.stet and room.stet put those together.
