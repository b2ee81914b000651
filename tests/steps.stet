// Counts the steps that a search can take, for the tests and the scripts.

import ../geometry/hull { Hull }
import ../geometry/rough { lanes }
import ../geometry/skeleton { Skeleton }
import ../geometry/space { Point }
import ../geometry/surface { Creases }
import ../search/levels { Levels }
import ../search/lists { Lists }

// Each of the points has to be a corner.
pub fn lists_of(corners: [Point]) -> Lists {
  hull = Hull.of(corners) else panic("flat")
  skeleton = Skeleton.of(hull, Creases.of(hull, corners), corners)
  Lists.pack(Levels.of(skeleton, corners.size, hull.anchors), corners)
}

// The most comparisons on any path through the lists, whether or not a direction takes that path.
// A search that starts from a zone takes the end of such a path.
pub fn longest_search(lists: Lists) -> Int {
  var from = List.filled(lists.rows.size * lanes, 0)
  for at in reverse 0..from.size {
    entry = lists.entry(at)
    if entry.link > 0 {
      from[at] = 1 + max(from[at + 1], from[followed(lists, at)])
    } else if entry.is_hub() {
      hub = lists.hub_of(entry)
      choices = List.filled_by(hub.after - at - 1, choice => from[followed(lists, at + 1 + choice)])
      after = choices.max() else panic("an empty hub")
      from[at] = u64(choices.size).bit_width() + 1 + max(from[hub.after], after)
    }
  }

  lists.top.size - 1 + (lists.top.map(corner => from[corner.link]).max() else panic("no top level"))
}

// What "a few steps" means. It grows as log² n does, which a tip needs.
pub fn step_limit(corner_count: Int) -> Int { 40 + corner_count.bit_width().pow(2) }

// A link that led back could make a search go round forever.
fn followed(lists: Lists, at: Size) -> Size {
  link = lists.entry(at).link
  if link <= at { panic("links only lead forward") }
  link
}
