// Puts a finished run into words and tables.
import ./balance
import ./geometry { Vector }
import ./mesh { Mesh }
import ./obj { Decimals }
import ./rounding
import ./search { Ending }
import ./solver { Drape }
import ./strain

// The word that opens the summary and the shape's file.
fn verdict(ending: Ending) -> Str {
  claim (result == "settled") == (ending is :settled)

  match ending {
    :settled => "settled"
    :stalled(_) => "stalled"
    :out_of_steps => "unfinished"
  }
}

fn headline(drape: Drape) -> Text {
  reason = match drape.ending {
    :settled => "the forces balance"
    :stalled(none) => "no step lowers the energy any further, but the cloth isn't at rest"
    :stalled(some(triangle)) => "going any lower would invert triangle {triangle + 1}"
    :out_of_steps => "the cloth was still moving, so raise --max-steps"
  }

  "{verdict(drape.ending)} after {drape.descent.steps().with_noun("step", "steps")}: {reason}"
}

// Returns the power of ten of a number's first digit.
fn exponent_of(value: F64) -> Int {
  value.abs().log10().floor().to_int() else panic("it's finite and not zero")
}

// Rounds to three places after the digit that has this power of ten.
fn with_exponent(value: F64, exponent: Int) -> Text {
  if -5 <= exponent <= 3 { return value.to_fixed(3 - exponent) }
  "{(value / 10.0.pow(F64(exponent))).to_fixed(3)}e{exponent}"
}

// Rounds to four significant digits, which become five if they carry, as in 10.000.
fn brief(value: F64) -> Text {
  if value == 0.0 or not value.is_finite() { return "{value}" }
  with_exponent(value, exponent_of(value))
}

// Has four digits even if they carry, since a stretch of 10% may be computed as 9.999….
fn four_digits(value: F64) -> Text {
  exponent = exponent_of(value)
  text = with_exponent(value, exponent)
  has_carried = text.replace(".", "").contains("10000")
  if has_carried { with_exponent(value, exponent + 1) } else { text }
}

fn greatest_stretch(drape: Drape) -> Text {
  (most, triangle) = strain.greatest(drape.descent.cloth, drape.descent.shape) else return "none"
  "{four_digits(100.0 * most)}% in triangle {triangle + 1}"
}

pub fn summary(drape: Drape, has_places: Bool) -> Text {
  claim result.starts_with("settled") == (drape.ending is :settled)

  cloth = drape.descent.cloth
  forces = cloth.forces(drape.descent.shape)
  worst = cloth.free_points().map(point => balance.imbalance(cloth, forces, point)).max() else 0.0
  last_line = if has_places { "greatest stretch: {greatest_stretch(drape)}\n" } else { "" }

  """
    {headline(drape)}
    energy: {brief(drape.descent.energy())} J
    weight of the cloth: {brief(cloth.weight())} N
    downward pull on the pins: {brief(-balance.total_pull(cloth, forces).z)} N
    largest net force on a free point: {brief(worst)} of its weight (tolerance {drape.tolerance})
    {last_line}
    """
}

fn draped_mesh(drape: Drape) -> Mesh {
  spec flat = drape.descent.cloth.mesh
  claim result.triangles == flat.triangles and result.points.size == flat.points.size

  // A pin is saved exactly at its place.
  claim every point, place in drape.descent.cloth.places {
    if drape.descent.cloth.is_pinned.get(point) == true and place.is_finite() {
      result.points[point] == place
    }
  }

  // Adding a pin's travel to the pattern could miss its place by a last digit. Adding zero turns -0
  // into 0, as it does for any other point.
  cloth = drape.descent.cloth
  points = List.filled_by(cloth.mesh.points.size, point => {
    if cloth.is_pinned[point] {
      cloth.places[point] + Vector.zero()
    } else {
      cloth.mesh.points[point] + drape.descent.shape[point]
    }
  })

  Mesh { ..cloth.mesh, points }
}

fn rounded_text(drape: Drape, decimals: Decimals) -> Text {
  // Just the points that `choose` has passed are rounded.
  spec draped = draped_mesh(drape)
  claim result
    == obj.format_rounded(draped, decimals, rounding.choose(drape.descent, draped.points, decimals))

  mesh = draped_mesh(drape)
  obj.format_rounded(mesh, decimals, rounding.choose(drape.descent, mesh.points, decimals))
}

pub fn shape(drape: Drape, decimals: Decimals?) -> Text {
  claim result.starts_with("# settled") == (drape.ending is :settled)
  claim match decimals {
    none => result.ends_with(obj.format(draped_mesh(drape)))
    some(count) => result.ends_with(rounded_text(drape, count))
  }

  body = match decimals {
    none => obj.format(draped_mesh(drape))
    some(count) => rounded_text(drape, count)
  }

  "# {headline(drape)}\n" + body
}

// The force that the cloth puts on each pin.
pub fn pulls(drape: Drape) -> Text {
  cloth = drape.descent.cloth
  var text = "point,pull_x_N,pull_y_N,pull_z_N,pull_N\n"
  for point, pull in cloth.forces(drape.descent.shape) {
    if not cloth.is_pinned[point] { continue }

    // `length` squares the parts, which can overflow or round to zero.
    strength = pull.x.hypot(pull.y).hypot(pull.z)
    text.add("{point + 1},{pull.x},{pull.y},{pull.z},{strength}\n")
  }

  text
}

pub fn history(drape: Drape) -> Text {
  var text = "step,total_J,gravity_J,stretch_J,bending_J\n"
  for step, energy in drape.descent.history {
    text.add("{step},{energy.total},{energy.gravity},{energy.stretch},{energy.bending}\n")
  }

  text
}

expect brief(0.0) == "0" and brief(-0.0123456) == "-0.01235" and brief(1234.4) == "1234"
expect brief(1.23456e-9) == "1.235e-9" and brief(2e20) == "2.000e20"

expect brief(9.9996) == "10.000"
  and four_digits(9.9996) == "10.00"
  and four_digits(9.9994) == "9.999"

expect four_digits(9999.6) == "1.000e4" and four_digits(9.9996e-6) == "0.00001000"
