// The levels of a shape, packed for finding its extreme corner in any direction.
//
// Suppose that a corner is extreme in one level. In the next finer level, either it still is, or
// just one of its neighbors is higher, and that one is extreme. Such a neighbor has to be one of
// those that the coarser level dropped. So each corner has one list, of its dropped neighbors from
// the coarsest level to the finest. A search reads a list until it meets a higher corner, goes on
// with that corner's list, and stops when a list runs out. It never needs to know its level.

import ../geometry/space { Cuboid, Direction, Point }
import ./fan { Fan }
import ./leader { Extent, Leader }
import ./levels { Levels, Loss, Tip }

// The link is where this corner's own list starts. The corner is stored here and not looked up, so
// that a list is read straight through, four entries to a cache line. An entry with a negative link
// isn't a corner. It's the end of a list, or stands for a hub.
data Entry { corner: Point, link: i32 }

const end_of_list: i32 = -1
const first_hub: i32 = -2  // The other hubs count down from here.

// Of the entries between a hub and `after`, the fan picks the only one that could be higher.
data Hub { fan: Fan, after: i32 }

pub type Hierarchy { start: Entry, entries: List<Entry>, hubs: List<Hub>, extent: Extent }

pub fn Hierarchy.extreme(self, direction: Direction) -> Point {
  var leader = Leader.new(direction, @extent, @start.corner), at = Int(@start.link)
  loop {
    entry = @entries[at]
    at += 1
    if entry.link >= 0 {
      if leader.challenge(entry.corner) { at = entry.link }
    } else if entry.link == end_of_list {
      return leader.point
    } else {
      hub = @hubs[first_hub - entry.link]
      picked = @entries[at + hub.fan.candidate(direction)]
      at = if leader.challenge(picked.corner) { picked.link } else { hub.after }
    }
  }
}

pub fn Hierarchy.pack(levels: Levels, points: [Point]) -> Hierarchy {
  // The simplest level is scanned, so the list of each of its corners begins with the later ones.
  top = levels.coarsest_first[..levels.sizes[levels.sizes.size - 1]]

  // The lists that most searches read are kept together.
  var starts = List.filled(points.size, i32(0))
  var ends = List.filled(points.size, i32(0))
  var size: i32 = 0
  for at, corner in levels.coarsest_first {
    starts[corner] = size
    size += i32(levels.loss_counts[corner] + max(top.size - at - 1, 0))
    ends[corner] = size
    size += 1
  }

  var entries = List.filled(size, Entry { corner: points[0], link: end_of_list })
  for at, corner in top {
    for place, later in top[at + 1..] {
      entries[starts[corner] + place] = Entry { corner: points[later], link: starts[later] }
    }
  }

  var unfilled = copy ends
  for Loss { corner, neighbor } in levels.losses {
    unfilled[corner] -= 1
    entries[unfilled[corner]] = Entry { corner: points[neighbor], link: starts[neighbor] }
  }

  // A tip's entries for one level become the first, the last, a hub and then the rest in order.
  var hubs = List<Hub>()
  for Tip { corner, lost, loss_count } in levels.tips {
    at = ends[corner] - i32(loss_count)
    after = at + i32(lost.size) + 1
    around = lost.map(neighbor => Entry { corner: points[neighbor], link: starts[neighbor] })
    (entries[at], entries[at + 1]) = (around[0], around[lost.size - 1])
    entries[at + 2].link = first_hub - i32(hubs.size)
    entries[at + 3..after].copy_from(around[1..lost.size - 1])
    hubs.push(Hub { fan: Fan.new(points[corner], around.map(entry => entry.corner)), after })
  }

  start = Entry { corner: points[top[0]], link: starts[top[0]] }
  Hierarchy { start, entries, hubs, extent: Cuboid.around(points).extent() }
}
