// Times a planner's batch. Each crystal is asked for extreme corners and widths, and then many gems
// are tried in it at many shifts. The one argument is how many crystals. It prints a digest of
// every answer, and logs how long each kind of call took.

import gemfit { Direction, Point, Room, Shape }
import random { Rng }
import ../tests/samples { direction, point }
import ../tests/stones { between, cut_gem, on_sphere, sawn_block, scanned_crystal }

const direction_count = 50_000
const gem_count = 100
const shift_count = 5000

type Job = crystals | extremes | widths | gems | rooms | checks

type Tally { times: List<Duration>, digest: Int = 0, fits: Int = 0 }

fn main() {
  count = Env.args().first()?.to_int() else 40
  var tally = Tally { times: Job.all.map(_ => 0s) }
  for seed in 0..count { plan(edit tally, seed) }
  Console.print("{tally.fits} of {count * gem_count * shift_count} fit, digest {tally.digest}")

  var total = 0s
  for job in Job.all {
    Log.line("{job}: {tally.times[Int(job)].ms()} ms")
    total += tally.times[Int(job)]
  }

  Log.line("in the package: {total.ms()} ms")
}

fn plan(edit tally: Tally, seed: Int) {
  var rng = random.new(seed)
  points = if seed % 5 == 4 {
    sawn_block(edit rng)
  } else {
    scanned_crystal(edit rng, rng.between(2000, 20_000))
  }

  directions = List.filled_by(direction_count, _ => {
    toward = on_sphere(edit rng).at(1_000_000.0)
    direction(toward.x, toward.y, toward.z)
  })

  var start = Clock.monotonic()
  crystal = Shape.hull_of(points)
  tally.charge(:crystals, edit start)
  for along in directions { tally.note(sum_of(crystal.extreme(along))) }
  tally.charge(:extremes, edit start)
  for along in directions { tally.note(Int.wrap(crystal.width(along).scaled)) }
  tally.charge(:widths, edit start)

  inner_radius = crystal.faces.map(face => F64(face.offset) / face.normal.length()).min()
    else panic("a crystal has faces")
  for _ in 0..gem_count {
    radius = inner_radius * between(edit rng, 0.7, 1.0)
    plan_gem(
      edit tally,
      edit rng,
      crystal,
      cut_gem(edit rng, radius),
      1.3 * inner_radius - 0.8 * radius,
    )
  }
}

fn plan_gem(edit tally: Tally, edit rng: Rng, crystal: Shape, corners: [Point], play: F64) {
  var start = Clock.monotonic()
  gem = Shape.hull_of(corners)
  tally.charge(:gems, edit start)
  room = Room.new(crystal, gem)
  tally.charge(:rooms, edit start)

  shifts = grid(play) + near_touching(edit rng, room, play)
  start = Clock.monotonic()
  for shift in shifts {
    match room.check(shift) {
      :fits => tally.fits += 1
      :blocked(block) => {
        tally.note(block.face + sum_of(block.corner) +% Int.wrap(block.overshoot.scaled))
      }
    }
  }

  tally.charge(:checks, edit start)
}

fn grid(reach: F64) -> List<Point> {
  step = (reach / 6.5).to_int() else panic("not finite")
  List.filled_by(shift_count / 2, i => {
    point((i % 14 - 7) * step, (i / 14 % 14 - 7) * step, (i / 196 - 6) * step)
  })
}

// Slides the gem out from the middle until it touches, in some directions, and scatters the shifts
// around those places.
fn near_touching(edit rng: Rng, room: Room, play: F64) -> List<Point> {
  touches = List.filled_by(25, _ => {
    toward = on_sphere(edit rng)
    var inside = 0.0, outside = 4.0 * play
    for _ in 0..12 {
      middle = (inside + outside) / 2.0
      if room.check(toward.at(middle)) is :fits { inside = middle } else { outside = middle }
    }

    toward.at(outside + 0.009 * play)
  })

  spread = (0.02 * play).to_int() else panic("not finite")
  List.filled_by(shift_count / 2, _ => {
    touch = touches[rng.below(touches.size)]
    point(
      touch.x + rng.between(-spread, spread),
      touch.y + rng.between(-spread, spread),
      touch.z + rng.between(-spread, spread),
    )
  })
}

fn sum_of(corner: Point) -> Int { Int(corner.x) + 3 * Int(corner.y) + 5 * Int(corner.z) }

fn Tally.note(edit self, answer: Int) { @digest = @digest *% 31 +% answer }

// Adds the time since `start` to a job, and starts again.
fn Tally.charge(edit self, job: Job, edit start: MonotonicTime) {
  now = Clock.monotonic()
  @times[Int(job)] += now - start
  start = now
}
