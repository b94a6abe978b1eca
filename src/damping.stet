// Keeps Newton's method going downhill, for the solver and for the stand-in that's towed.
//
// Far from the answer, Newton's step is too bold, or isn't downhill at all. So each point is also
// tied to where it is by a spring of `strength` times its weight, which lets a loose point fall
// 1 / strength in a step. The damping rises when steps fail, and fades while they succeed.
pub type Damping { pub readonly strength: F64, pub readonly least: F64 }

// The first step may drop a point by a tenth of the cloth's size.
pub const first_strength = 10.0

// `least` is the strength that it may fade to, if the size is 1.
pub fn Damping.new(size: F64, least: F64) -> Damping {
  Damping { strength: first_strength / size, least: least / size }
}

// The damping rises faster than it fades, so that it doesn't just swing between two strengths.
const fade_after_whole_step = 3.0
const rise_after_buckling = 4.0

// A step that's still refused at 1/32 of its length is given up.
const newton_halvings = 5

// There was too little damping to keep the cloth from buckling, so there was no step to try.
pub fn Damping.note_buckling(edit self) { @strength *= rise_after_buckling }

// `taken` is the fraction of Newton's step that was accepted, if any. After a step that was cut
// short, the next is aimed at twice that length. One that was given up counts as the shortest.
pub fn Damping.note_step(edit self, taken: F64?) {
  fraction = taken else 0.5.powi(newton_halvings)
  @strength = if fraction == 1.0 {
    max(@strength / fade_after_whole_step, @least)
  } else {
    @strength * 0.5 / fraction
  }
}

// Halves a step until `try_fraction` accepts it, and returns the fraction of it that was.
pub fn halve_until(try_fraction: fn(F64) -> Bool, max_halvings: Size = newton_halvings) -> F64? {
  for halvings in 0..=max_halvings {
    fraction = 0.5.powi(halvings)
    if try_fraction(fraction) { return fraction }
  }

  none
}
