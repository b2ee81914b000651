// Shapes with a large rim of many corners, and as many points again in a small top.

import ../geometry/space { Point, max_coordinate }
import ./samples { ball, circle, facet, point, spiral }

pub type Rim = ring | spiral
pub type Top = facet | dome | ridge | saucer

// The top's points are within `size` of its middle.
pub fn topped(rim: Rim, top: Top, count: Int, size: Int) -> List<Point> {
  rim_of(rim, count / 2) + top_of(top, count / 2, size)
}

fn rim_of(rim: Rim, count: Int) -> List<Point> {
  match rim {
    :ring => circle(count, 0)
    :spiral => spiral(count)
  }
}

fn top_of(top: Top, count: Int, size: Int) -> List<Point> {
  middle = max_coordinate - size
  match top {
    :facet => facet(count, size)
    :dome => ball(1, count, size).map(p => point(p.x, p.y, middle + p.z))
    :ridge => facet(count, size).map(p => point(p.x, 0, middle + p.y))
    :saucer => ball(1, count, size).map(p => point(p.x, p.y, middle + p.z / 100))
  }
}
