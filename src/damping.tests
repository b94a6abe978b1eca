test "a step is halved until it's accepted, or given up" {
  expect halve_until(_ => true) == 1.0 and halve_until(fraction => fraction < 0.3) == 0.25
  expect halve_until(fraction => fraction < 0.04) == 1.0 / 32.0
  expect halve_until(fraction => fraction < 0.03) is none
  expect halve_until(fraction => fraction < 0.03, max_halvings: 6) == 1.0 / 64.0
}

test "the less of a step is taken, the more the next is damped" {
  (taken, strength) =
    each((some(1.0), 5.0 / 3.0), (some(0.5), 5.0), (some(0.125), 20.0), (none, 80.0))
  var damping = Damping(size: 2.0, least: 0.1)
  damping.note_step(taken)
  expect damping.strength == strength
}

test "damping fades no further than its least, and rises again if the cloth buckles" {
  var damping = Damping(size: 2.0, least: 0.5)
  for _ in 0..10 { damping.note_step(1.0) }
  expect damping.strength == 0.25
  damping.note_buckling()
  expect damping.strength == 1.0
}
