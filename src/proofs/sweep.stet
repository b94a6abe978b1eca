// Why the areas at a step's ends and at its dip bound the area at every moment, despite rounding.
part of sweep

spec fn Parabola.at(self, moment: F64) -> F64 {
  @start + @slope * moment + @curve * moment * moment
}

spec fn Parabola.is_bounded(self) -> Bool {
  @start.abs() <= 400.0 and @slope.abs() <= 1300.0 and @curve.abs() <= 1300.0
}

proof fn normal_is_short(sweep: Sweep) {
  require sweep.is_of_usual_size()

  claim is_within(sweep.normal(), 1.001)

  face = area_vector(sweep.before.first, sweep.before.second)
  unit_is_short(face)
}

proof fn unit_is_short(face: Vector) {
  require is_within(face, 1e3), face.length() >= 1e-15

  claim is_within(face / face.length(), 1.001)
}

proof fn area_follows_parabola(sweep: Sweep, normal: Vector, moment: F64) {
  require sweep.is_of_usual_size(), is_within(normal, 1.001), 0.0 <= moment <= 1.0

  claim sweep.areas(normal).is_bounded()
  claim (sweep.sides_at(moment).area_facing(normal) - sweep.areas(normal).at(moment)).abs() <= 2e-11
  claim (sweep.after.area_facing(normal) - sweep.areas(normal).at(1.0)).abs() <= 2e-11
}

// In each case, the height above `least` is a sum of terms that can't be negative.
proof fn lowest_at_an_end(p: Parabola, least: F64, moment: F64) {
  require p.is_bounded(), least.abs() <= 401.0, 0.0 <= moment <= 1.0
  require p.dip() is none, p.start >= least, p.at(1.0) >= least

  claim p.at(moment) >= least - 3e-11

  rest = 1.0 - moment
  if p.curve <= 0.0 {
    // It bulges above the straight line between its ends.
    (early, late) = (rest * (p.start - least), moment * (p.at(1.0) - least))
    bulge = -p.curve * moment * rest
    prove early >= 0.0 and late >= 0.0 and bulge >= 0.0
  } else if p.slope >= 0.0 {
    // It rises all the way from the start.
    prove p.slope * moment >= 0.0 and p.curve * moment * moment >= 0.0
  } else {
    // It falls all the way to the end.
    prove rest * (-p.slope - 2.0 * p.curve) >= 0.0 and p.curve * rest * rest >= 0.0
  }
}

// This completes the square. A parabola with less curve than 1e-12 hardly dips at all.
proof fn lowest_at_the_dip(p: Parabola, least: F64, moment: F64) {
  require p.is_bounded(), least.abs() <= 401.0, 0.0 <= moment <= 1.0
  require p.start >= least, p.dip() is some(dip) and dip >= least

  claim p.at(moment) >= least - 3e-11

  if p.curve > 1e-12 {
    lowest = -p.slope / (2.0 * p.curve)
    rise = p.curve * ((moment - lowest) * (moment - lowest))
    prove 0.0 <= rise <= 2000.0
  }
}

// `end` and `area` are worked out from the corners, so they round differently from the parabola.
proof fn allow_for_rounding(p: Parabola, end: F64, area: F64, least: F64, moment: F64) {
  require p.is_bounded(), least >= 0.0, 0.0 <= moment <= 1.0
  require (end - p.at(1.0)).abs() <= 2e-11, (area - p.at(moment)).abs() <= 2e-11
  require p.start > least, end > least, if p.dip() is some(dip) { dip > least }

  claim area >= least - 1e-10

  prove least <= 400.0
  prove p.at(1.0).abs() <= 4000.0 and p.at(moment).abs() <= 4000.0
  prove end.abs() <= 5000.0 and area.abs() <= 5000.0

  if p.dip() is none {
    lowest_at_an_end(p, least - 3e-11, moment)
  } else {
    lowest_at_the_dip(p, least, moment)
  }
}

proof fn three_areas_suffice(sweep: Sweep, least: F64, moment: F64) {
  require sweep.is_of_usual_size(), least >= 0.0, 0.0 <= moment <= 1.0
  require sweep.areas(sweep.normal()).start > least, sweep.after.area_facing(sweep.normal()) > least
  require if sweep.areas(sweep.normal()).dip() is some(area) { area > least }

  claim sweep.sides_at(moment).area_facing(sweep.normal()) >= least - 1e-10

  normal = sweep.normal()
  normal_is_short(sweep)
  area_follows_parabola(sweep, normal, moment)
  (end, area) = (sweep.after.area_facing(normal), sweep.sides_at(moment).area_facing(normal))
  allow_for_rounding(sweep.areas(normal), end, area, least, moment)
}
