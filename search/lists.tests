import ../geometry/hull { Hull }
import ../geometry/skeleton { Skeleton }
import ../geometry/surface { Creases }
import ../tests/samples { ball, cone, prism, twisted_curve }

fn lists_of(points: [Point]) -> Lists {
  hull = Hull.of(points) else panic("flat")
  levels = Levels.of(Skeleton.of(hull, Creases.of(hull, points), points), points.size, hull.anchors)
  Lists.pack(levels, points)
}

// The gaps between lists are blank. Nothing links to the first list, which is in the top level.
fn Lists.is_used(self, at: Size) -> Bool { @entry(at).link != 0 }

// The most comparisons on any path through the lists, whether or not a direction takes that path.
// A search that starts from a zone takes the end of such a path.
fn Lists.longest_search(self) -> Int {
  // Links only lead forward.
  var from = List.filled(@rows.size * lanes, 0)
  for at in reverse 0..from.size {
    link = @entry(at).link
    if link > 0 {
      from[at] = 1 + max(from[at + 1], from[link])
    } else if @entry(at).is_hub() {
      hub = @hubs[first_hub - link]
      choices = List.filled_by(hub.after - at - 1, choice => from[@entry(at + 1 + choice).link])
      after = choices.max() else panic("an empty hub")
      from[at] = u64(choices.size).bit_width() + 1 + max(from[hub.after], after)
    }
  }

  @top.size - 1 + (@top.map(corner => from[corner.link]).max() else panic("no top level"))
}

test "no direction takes many steps, even at a tip where 2,000 edges meet" {
  set_time_limit(120s)
  points = each(ball(1, 2000, 1_000_000_000), cone(2000), prism(1000), twisted_curve(2000))
  lists = lists_of(points)
  expect lists.longest_search() <= 128
  is_used = List.filled_by(lists.rows.size * lanes, at => lists.is_used(at))
  expect is_used.count(used => used) <= 6 * points.size and is_used.size <= 8 * points.size
}
