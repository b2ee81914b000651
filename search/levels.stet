// The ever simpler shapes of a Dobkin-Kirkpatrick hierarchy. Each is the hull of the one before it,
// less some corners of which no two are neighbors.
//
// More than half of any shape's corners have at most `max_degree` neighbors, and dropping one rules
// out only those. So each level is smaller than the last by a fixed fraction.

import ../geometry/skeleton { Rim, Skeleton, max_degree }

// A shape this small is quicker to scan than to simplify.
const max_top_size = 16

// A corner that loses more neighbors than this in one level is a tip. A search may have to read
// this many edges in every level, so it has to be small for searches to keep within their limit of
// steps.
const max_scanned = 12

// Corners are given by their positions in the whole shape's list.
pub data Loss { corner: u32, neighbor: u32 }

// The neighbors that a tip loses in one level, in order around it. It's given one more loss in
// that level, to make room for its hub, which brings it to `loss_count` so far.
pub data Tip { corner: u32, lost: List<u32>, loss_count: u32 }

pub data Levels {
  // How many corners each level has, from the whole shape to the simplest.
  sizes: List<Int>,
  // The corners of the simplest level, and then those that each finer level adds.
  coarsest_first: List<u32>,
  // Each time that a corner's neighbor was dropped, from the finest level to the coarsest.
  losses: List<Loss>,
  loss_counts: List<u32>,
  tips: List<Tip>,
}

type Fate = undecided | stays | dropped

// The anchors are never dropped, so that no level is flat.
pub fn Levels.of(take skeleton: Skeleton, corner_count: Int, anchors: [u32]) -> Levels {
  var levels = Levels {
    sizes: [corner_count],
    coarsest_first: List.filled(corner_count, u32(0)),
    losses: [],
    loss_counts: List.filled(corner_count, u32(0)),
    tips: [],
  }

  levels.losses.reserve_exact(5 * corner_count)
  var kept = List.filled_by(corner_count, at => u32(at)), rim = Rim.new()
  var fates = List.filled(corner_count, Fate.undecided)
  var by_degree = List.filled(corner_count, u32(0))
  while kept.size > max_top_size {
    var crowded = List<Tip>()
    ends = sort_by_degree(skeleton, kept, edit by_degree, edit crowded)
    for anchor in anchors { fates[anchor] = :stays }

    // Corners with the fewest neighbors go first, since that drops more and keeps the lists
    // shorter.
    var size = kept.size
    for degree in 3..=max_degree {
      for corner in by_degree[ends[degree - 1]..ends[degree]] {
        if fates[corner] == :stays { continue }
        fates[corner] = :dropped
        size -= 1
        levels.coarsest_first[size] = corner
        skeleton.cut_off(corner, degree, edit rim, neighbor => {
          fates[neighbor] = :stays
          levels.add_loss(neighbor, corner)
        })
      }
    }

    for tip in crowded {
      lost = tip.lost.filter(neighbor => fates[neighbor] == :dropped)
      if lost.size <= max_scanned { continue }
      levels.add_loss(tip.corner, tip.corner)
      levels.tips.push(Tip { corner: tip.corner, lost, loss_count: levels.loss_counts[tip.corner] })
    }

    var count = 0
    for at in 0..kept.size {
      corner = kept[at]
      kept[count] = corner
      count += Int(replace(edit fates[corner], :undecided) != :dropped)
    }

    kept.truncate(size)
    levels.sizes.push(size)
  }

  levels.coarsest_first[..kept.size].copy_from(kept)
  levels
}

inline fn Levels.add_loss(edit self, corner: u32, neighbor: u32) {
  @losses.push(Loss { corner, neighbor })
  @loss_counts[corner] += 1
}

// Returns where the corners of each degree end. Those with too many neighbors to drop come last.
// Any that could turn out to be tips are listed, with all of their neighbors.
fn sort_by_degree(
  skeleton: Skeleton,
  corners: [u32],
  edit sorted: [u32],
  edit crowded: List<Tip>,
) -> [Int; max_degree + 3] {
  var ends = [0; max_degree + 3]
  for corner in corners {
    degree = skeleton.degree(corner)
    ends[min(degree, max_degree + 1) + 1] += 1
    if degree > max_scanned {
      crowded.push(Tip { corner, lost: skeleton.around(corner), loss_count: 0 })
    }
  }

  for degree in 1..ends.size { ends[degree] += ends[degree - 1] }
  for corner in corners {
    edit end = ends[min(skeleton.degree(corner), max_degree + 1)]
    sorted[end] = corner
    end += 1
  }

  ends
}
