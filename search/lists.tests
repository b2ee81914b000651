import random { Rng }
import ../shape { Shape }
import ../tests/samples { ball, circle, cone, facet, point, prism, scatter, twisted_curve }
import ../tests/steps { lists_of, longest_search, step_limit }
import ../tests/stones { cut_gem, scanned_crystal }

// The gaps between lists are blank. Nothing links to the first list, which is in the top level.
fn Lists.is_used(self, at: Size) -> Bool { @entry(at).link != 0 }

test "no direction takes many steps, even at a tip where 2,000 edges meet" {
  set_time_limit(120s)
  points = each(ball(1, 2000, 1_000_000_000), cone(2000), prism(1000), twisted_curve(2000))
  lists = lists_of(points)
  expect longest_search(lists) <= 128
  is_used = List.filled_by(lists.rows.size * lanes, at => lists.is_used(at))
  expect is_used.count(used => used) <= 6 * points.size and is_used.size <= 8 * points.size
}

type Kind = round | coarse | spindle | tapered | curve | grid | gem | crystal

fn points_of(kind: Kind, count: Int, edit rng: Rng) -> List<Point> {
  seed = rng.below(1_000_000)
  match kind {
    :round => ball(seed, count, 1_000_000_000)
    :coarse => ball(seed, count, 30)
    // The tips are anywhere, so they share the rim unevenly.
    :spindle => circle(count, 0) + scatter(seed, 1 + rng.below(6), :anywhere)
    :tapered =>
      circle(count / 2, 0) + circle(3 + rng.below(count), 0).map(p => point(p.x / 2, p.y / 3, 1000))
    :curve => twisted_curve(count)
    :grid => scatter(seed, count, :nudged)
    :gem => cut_gem(edit rng, 3_000_000.0)
    :crystal => scanned_crystal(edit rng, count)
  }
}

test "a search takes few steps on a shape of any kind and size" (kind: Kind, seed: Int) {
  var rng = random.new(seed)
  shape = Shape.hull_of(points_of(kind, rng.between(20, 400), edit rng))
  expect longest_search(lists_of(shape.corners)) <= step_limit(shape.corners.size)
  expect shape.level_sizes.size <= 2 * shape.corners.size.bit_width()
}

// A tip that's just too small for a fan has all of its edges read.
test "a search takes few steps at a tip of any small size" {
  corners = cone(each(3..130))
  expect longest_search(lists_of(corners)) <= step_limit(corners.size)
}

test "a search takes few steps on a gem with a girdle, a small table and a point" {
  shape = Shape.hull_of(circle(226, 0) + facet(226, 30_000_000) + [point(0, 0, -1_000_000_000)])
  expect longest_search(lists_of(shape.corners)) <= step_limit(shape.corners.size)
}
