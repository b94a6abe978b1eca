// Follows one triangle through a step, in which its corners move in straight lines.
part proofs/sweep

import ./geometry { Vector, area_vector }

// Two of a triangle's sides, from the same corner.
pub data Sides { first: Vector, second: Vector }

pub data Sweep { before: Sides, after: Sides }

// Returns the area as it's seen from one direction, which is negative if that shows the back.
fn Sides.area_facing(self, normal: Vector) -> F64 { area_vector(@first, @second).dot(normal) }

// The direction that the triangle faces before the step.
fn Sweep.normal(self) -> Vector {
  face = area_vector(@before.first, @before.second)
  face / face.length()
}

// Its value at a moment m is start + slope * m + curve * m^2.
data Parabola { start: F64, slope: F64, curve: F64 }

// The area that faces one direction follows a parabola, from moment 0 to moment 1.
fn Sweep.areas(self, normal: Vector) -> Parabola {
  (first, second) = (@before.first, @before.second)
  (first_change, second_change) = (@after.first - first, @after.second - second)
  Parabola {
    start: @before.area_facing(normal),
    slope: (area_vector(first_change, second) + area_vector(first, second_change)).dot(normal),
    curve: area_vector(first_change, second_change).dot(normal),
  }
}

// Returns the lowest value, if that's between the moments 0 and 1.
fn Parabola.dip(self) -> F64? {
  if 0.0 < -@slope < 2.0 * @curve { @start - @slope * @slope / (4.0 * @curve) } else { none }
}

spec fn Sweep.sides_at(self, moment: F64) -> Sides {
  Sides {
    first: @before.first + (@after.first - @before.first) * moment,
    second: @before.second + (@after.second - @before.second) * moment,
  }
}

spec fn is_within(v: Vector, limit: F64) -> Bool {
  v.x.abs() <= limit and v.y.abs() <= limit and v.z.abs() <= limit
}

// A bound on rounding needs limits: sides of up to 10 m, and an area of at least 1e-15 m^2.
spec fn Sweep.is_of_usual_size(self) -> Bool {
  is_within(@before.first, 10.0)
    and is_within(@before.second, 10.0)
    and is_within(@after.first, 10.0)
    and is_within(@after.second, 10.0)
    and area_vector(@before.first, @before.second).length() >= 1e-15
}

// Whether the triangle has more than this area, facing as it did before, at the end of the step,
// and at every moment on the way, give or take 1e-10 m^2 of rounding.
pub spec fn Sweep.stays_above(self, least: F64) -> Bool {
  opaque

  @after.area_facing(@normal()) > least
    and (if @areas(@normal()).dip() is some(area) { area > least })
    and if @is_of_usual_size() and least >= 0.0 {
      every moment: F64 {
        if 0.0 <= moment <= 1.0 { @sides_at(moment).area_facing(@normal()) >= least - 1e-10 }
      }
    }
}

// The area can dip through zero and come back, so it isn't enough to look at the ends. Each test is
// one that a NaN fails.
pub fn Sweep.keeps_area(self, least: F64) -> Bool {
  claim if result { @stays_above(least) }

  normal = @normal()
  areas = @areas(normal)
  if not (areas.start > least and @after.area_facing(normal) > least) { return false }
  if areas.dip() is some(area) and not area > least { return false }

  prove if @is_of_usual_size() and least >= 0.0 {
    every moment: F64 {
      if 0.0 <= moment <= 1.0 { @sides_at(moment).area_facing(normal) >= least - 1e-10 }
    }
  } by {
    prove every moment: F64 {
      if 0.0 <= moment <= 1.0 { @sides_at(moment).area_facing(normal) >= least - 1e-10 }
    } by {
      three_areas_suffice(self, least, moment)
    }
  }

  true
}
