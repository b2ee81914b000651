// Rules out a run of borders with one exact test, if they face much the same way.
//
// Each border is scaled so that their normals are about as long, and measured from a pivot that's
// near all of them. Any pivot gives right answers, but a far one rules out less.

part proofs/bundle

import ../geometry/space { Component, Difference, Direction, Point, edge }
import ./border { Border, Radius }

// `slack` is the least that any of the borders has to spare at the pivot.
pub type Bundle { pivot: Point, x: Range, y: Range, z: Range, slack: i128 }

// The least and the greatest that one part of a scaled normal is.
data Range { low: Component, high: Component }

pub fn Bundle.of(borders: [Border], pivot: Point) -> Bundle {
  require borders.size > 0
  claim every border in borders { result.covers(border) }

  parts = borders.map(border => scaled(border))
  slacks = parts.map(part => part.top - part.normal.height(pivot))
  bundle = Bundle {
    pivot,
    x: Range.of(parts.map(part => part.normal.x)),
    y: Range.of(parts.map(part => part.normal.y)),
    z: Range.of(parts.map(part => part.normal.z)),
    slack: slacks.min() else panic("no borders"),
  }

  prove every at, border in borders { bundle.covers(border) } by {
    part_is_covered(bundle, parts[at], border)
  }

  bundle
}

fn scaled(border: Border) -> Border {
  claim is_multiple(result, border)

  factor = factor_of(border)
  Direction { x, y, z } = border.normal
  Border {
    normal: Direction { x: x * factor, y: y * factor, z: z * factor },
    top: border.top * factor,
  }
}

fn factor_of(border: Border) -> Int {
  claim result > 0

  Int.max_value() / border.normal.largest_part()
}

fn Range.of(parts: [Component]) -> Range {
  claim every part in parts { result.low <= part <= result.high }

  Range { low: parts.min() else panic("no borders"), high: parts.max() else panic("no borders") }
}

// Whether any of the borders might cut into the box.
pub fn Bundle.may_cut(self, center: Point, radius: Radius) -> Bool {
  way = edge(@pivot, center)
  @x.rise(way.x, radius) + @y.rise(way.y, radius) + @z.rise(way.z, radius) > @slack
}

// The most that one axis adds to the height of a box.
fn Range.rise(self, run: Difference, radius: Radius) -> i128 {
  i128(if run > 0 { @high } else { @low }) * run + i128(max(@high, -@low)) * radius
}

pub spec fn Bundle.covers(self, border: Border) -> Bool {
  opaque

  every center: Point {
    every radius: Radius {
      if border.cuts(center, radius) { @may_cut(center, radius) }
    }
  }
}
