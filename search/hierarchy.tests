import ../geometry/hull { Hull }
import ../geometry/skeleton { Skeleton }
import ../geometry/surface { Creases }
import ../tests/samples { ball, box, cone, prism, twisted_curve }

fn hierarchy_of(points: [Point]) -> Hierarchy {
  hull = Hull.of(points) else panic("flat")
  levels = Levels.of(Skeleton.of(hull, Creases.of(hull, points), points), points.size, hull.anchors)
  Hierarchy.pack(levels, points)
}

// The most comparisons on any path through the lists, whether or not a direction takes that path.
fn Hierarchy.longest_search(self) -> Int {
  // Links only lead forward.
  var from = List.filled(@entries.size, 0)
  for at, entry in reverse @entries {
    if entry.link >= 0 {
      from[at] = 1 + max(from[at + 1], from[entry.link])
    } else if entry.link != end_of_list {
      hub = @hubs[first_hub - entry.link]
      choices = @entries[at + 1..hub.after]
      after = choices.map(choice => from[choice.link]).max() else panic("an empty hub")
      from[at] = u64(choices.size).bit_width() + 1 + max(from[hub.after], after)
    }
  }

  from[@start.link]
}

test "no direction takes many steps, even at a tip where 2,000 edges meet" {
  set_time_limit(120s)
  points = each(ball(1, 2000, 1_000_000_000), cone(2000), prism(1000), twisted_curve(2000))
  hierarchy = hierarchy_of(points)
  expect hierarchy.longest_search() <= 128
  expect hierarchy.entries.size <= 6 * points.size
}

// The 64-bit shortcut is only exact if this holds.
test "no two corners are farther apart than the extent" {
  points = each(box(9, 1, 1), box(1, 9, 1), box(1, 1, 9), twisted_curve(30))
  extent = hierarchy_of(points).extent
  for a in points {
    expect points.all(b => (a.x - b.x).abs() + (a.y - b.y).abs() + (a.z - b.z).abs() <= extent)
  }
}
