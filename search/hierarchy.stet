// The levels of a shape, packed for finding its extreme corner in any direction.
//
// Suppose that a corner is extreme in one level. In the next finer level, either it still is, or
// just one of its neighbors is higher, and that one is extreme. Such a neighbor has to be one of
// those that the coarser level dropped. So each corner has one list, of its dropped neighbors from
// the coarsest level to the finest. A search reads a list until it meets a higher corner, goes on
// with that corner's list, and stops when a list runs out. It never needs to know its level.

import ../geometry/space { Cuboid, Direction, Point }
import ./fan { Fan }
import ./leader { Extent, Leader }
import ./levels { Level }

// A corner that loses more neighbors than this in one level searches them with a Fan.
const max_scanned = 24

// The link is where this corner's own list starts. The corner is stored here and not looked up, so
// that a list is read straight through, four entries to a cache line. An entry with a negative link
// isn't a corner. It's the end of a list, or stands for a hub.
data Entry { corner: Point, link: i32 }

const end_of_list: i32 = -1
const first_hub: i32 = -2  // The other hubs count down from here.

// Many entries, of which the fan picks the only one that could be higher.
data Hub { fan: Fan, entries: List<Entry> }

pub type Hierarchy { start: Entry, entries: List<Entry>, hubs: List<Hub>, extent: Extent }

pub fn Hierarchy.extreme(self, direction: Direction) -> Point {
  var leader = Leader.new(direction, @extent, @start.corner), at = Int(@start.link)
  loop {
    entry = @entries[at]
    at += 1
    if entry.link >= 0 {
      if leader.challenge(entry.corner) { at = entry.link }
    } else if entry.link == end_of_list {
      return leader.point
    } else {
      picked = @hubs[first_hub - entry.link].pick(direction)
      if leader.challenge(picked.corner) { at = picked.link }
    }
  }
}

fn Hub.pick(self, direction: Direction) -> Entry { @entries[@fan.candidate(direction)] }

// The levels run from the whole shape to the simplest one.
pub fn Hierarchy.pack(levels: [Level], points: [Point]) -> Hierarchy {
  var lists = List.filled(points.size, List<Entry>()), hubs = List<Hub>()

  // The simplest level is scanned, so the list of each of its corners begins with the later ones.
  top = levels[levels.size - 1].corners
  for at, corner in top {
    lists[corner] = top[at + 1..].map(later => unplaced_entry(points, later))
  }

  var coarsest_first = copy top, dropped = List<Entry>()
  for level in reverse levels {
    for at, corner in level.corners {
      if level.is_dropped[at] { coarsest_first.push(corner) }
      dropped.clear()
      for neighbor in level.skeleton.around(at) {
        if level.is_dropped[neighbor] {
          dropped.push(unplaced_entry(points, level.corners[neighbor]))
        }
      }

      add_level(edit lists[corner], edit hubs, points[corner], dropped)
    }
  }

  // The lists that most searches read are kept together, and the empty ones share the first entry.
  end = Entry { corner: points[0], link: end_of_list }
  var entries: List<Entry> = [end], starts = List.filled(points.size, i32(0))
  for corner in coarsest_first {
    if lists[corner].is_empty() { continue }
    starts[corner] = i32(entries.size)
    entries.extend(lists[corner])
    entries.push(end)
  }

  place_links(edit entries, starts)
  for edit hub in hubs { place_links(edit hub.entries, starts) }
  start = Entry { corner: points[top[0]], link: starts[top[0]] }
  Hierarchy { start, entries, hubs, extent: Cuboid.around(points).extent() }
}

// Adds the neighbors that a corner loses in one level, which are in order around it, to its list.
fn add_level(edit list: List<Entry>, edit hubs: List<Hub>, corner: Point, dropped: [Entry]) {
  if dropped.size <= max_scanned {
    list.extend(dropped)
    return
  }

  last = dropped.size - 1
  list.extend([dropped[0], dropped[last], Entry { corner, link: first_hub - i32(hubs.size) }])
  hubs.push(Hub {
    fan: Fan.new(corner, dropped.map(entry => entry.corner)),
    entries: dropped[1..last],
  })
}

// Until every list has its place, a link is the corner's position in `points`.
fn unplaced_entry(points: [Point], corner: u32) -> Entry {
  Entry { corner: points[corner], link: i32(corner) }
}

fn place_links(edit entries: [Entry], starts: [i32]) {
  for edit entry in entries {
    if entry.link >= 0 { entry.link = starts[entry.link] }
  }
}
