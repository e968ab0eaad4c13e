import ../samples

expect is_legible(samples.tilted_square()) and is_legible(samples.star())

test "a near miss, a side in sixths and a nearly uncut pie are passed over" {
  expect not is_legible(samples.sliced("square A-C AB1/2-CD1/2 BC1/3-DA1/2"))
  expect not is_legible(samples.sliced("square AB1/3-C AB1/2-D BC1/2-DA1/2"))
  expect not is_legible(samples.sliced("square A-C"))
}

test "many tries give a figure, and its cuts are all different" (seed: u32, pie: Pie) {
  var rng = random.new(seed), found = 0
  for _ in 0..60 {
    sliced = attempt(edit rng, pie) else continue
    found += 1
    expect Set.of(sliced.figure.cuts).size == sliced.figure.cuts.size
  }

  expect found > 0
}
