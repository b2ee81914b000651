// Compares the package with its plain version, on stones as large as a planner's and on awkward
// shapes.

import gemfit { Point, Room, Shape, max_coordinate }
import random { Rng }
import ../tests/model/model { Model }
import ../tests/samples { ball, bowl, circle, cone, direction, point, prism, twisted_curve }
import ../tests/stones { between, cut_gem, on_sphere, sawn_block, scanned_crystal }

data Different { shape: Text, about: Text }

data Stone { shape: Shape, model: Model }

fn main() {
  var rng = random.new(1)
  for count in [2000, 5000, 11_000, 20_000, 45_000] {
    plan(edit rng, "a scan of {count}", scanned_crystal(edit rng, count))
  }

  for _ in 0..10 { plan(edit rng, "a sawn block", sawn_block(edit rng)) }

  awkward: List<List<Point>> = [
    ball(1, 3000, max_coordinate),
    ball(2, 30_000, 40),
    ball(3, 3000, 5_000_000).map(p => point(p.x + 990_000_000, p.y, p.z / 10_000)),
    cone(3000),
    prism(1500),
    twisted_curve(2000),
    circle(2000, 0) + [point(0, 0, 1)],
    bowl(50),
  ]

  stones = List.filled_by(awkward.size, at => build("awkward shape {at}", awkward[at]))
  for at, crystal in stones {
    for gem in stones { place(edit rng, "awkward shape {at}", crystal, gem) }
  }
}

fn plan(edit rng: Rng, name: Str, points: [Point]) {
  crystal = build(name, points)
  for _ in 0..6 {
    radius = between(edit rng, 1_500_000.0, 3_500_000.0)
    place(edit rng, name, crystal, build("a gem", cut_gem(edit rng, radius)))
  }
}

fn build(name: Str, points: [Point]) -> Stone {
  shape = Shape.hull_of(points)
  model = Model.of(points) else panic("flat")
  if not model.has_parts_of(shape) { fail Different { shape: name, about: "its parts" } }

  directions = ball(2, 500, max_coordinate).map(p => direction(p.x, p.y, p.z))
    + shape.faces.first_items(500).map(face => face.normal)
  if directions.any(along => shape.extreme(along) != model.extreme(along)) {
    fail Different { shape: name, about: "an extreme corner" }
  }

  Stone { shape, model }
}

// The shifts close in on where the gem touches, to the nearest unit.
fn place(edit rng: Rng, name: Str, crystal: Stone, gem: Stone) {
  room = Room.new(crystal.shape, gem.shape)
  var shifts: List<Point> = [point(0, 0, 0)]
  for _ in 0..8 {
    toward = on_sphere(edit rng)
    var inside = 0.0, outside = F64(max_coordinate)
    for _ in 0..32 {
      middle = (inside + outside) / 2.0
      shifts.push(toward.at(middle))
      if room.check(toward.at(middle)) is :fits { inside = middle } else { outside = middle }
    }
  }

  if not crystal.model.has_verdicts_of(room, gem.model, shifts) {
    fail Different { shape: name, about: "a verdict" }
  }
}
