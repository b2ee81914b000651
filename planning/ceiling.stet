// Shows that no larger gem fits, without trusting the search that found the peak.
//
// If some faces' normals, each times a weight, add up to nothing, then no shift changes the sum of
// their gaps times those weights. So a size that leaves that sum too small fits nowhere.

import big { Integer }
import ../geometry/gap { Berth }
import ./limit { Limit }
import ./peak { Peak }

// Whether the peak shows that neither this size nor a larger one keeps the berth, at any shift.
pub fn rules_out(peak: Peak, limits: [Limit], berth: Berth, size: Int) -> Bool {
  var blend = Blend.zero()
  for slot, weight in peak.weights {
    if weight.negative { return false }
    blend = blend.plus(limits[peak.faces[slot]], berth, weight)
  }

  blend.x.is_zero()
    and blend.y.is_zero()
    and blend.z.is_zero()
    and blend.reach.sign() > 0
    and blend.reach.mul_int(size).compare(blend.bound) > 0
}

// A sum of limits, each times a weight.
data Blend { reach: Integer, x: Integer, y: Integer, z: Integer, bound: Integer }

fn Blend.zero() -> Blend {
  zero = Integer.from_int(0)
  Blend { reach: zero, x: zero, y: zero, z: zero, bound: zero }
}

fn Blend.plus(self, limit: Limit, berth: Berth, weight: Integer) -> Blend {
  Blend {
    reach: @reach.add(weight.mul(Integer.from_i128(limit.reach()))),
    x: @x.add(weight.mul_int(limit.normal.x)),
    y: @y.add(weight.mul_int(limit.normal.y)),
    z: @z.add(weight.mul_int(limit.normal.z)),
    bound: @bound.add(weight.mul(Integer.from_i128(limit.bound(berth)))),
  }
}
