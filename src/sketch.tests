import ./samples

expect is_legible(samples.tilted_square()) and is_legible(samples.star())

test "a near miss, a side in sixths and a nearly uncut pie are passed over" {
  expect not is_legible(samples.sliced(:square, [(0, 24), (6, 30), (16, 42)]))
  expect not is_legible(samples.sliced(:square, [(4, 24), (6, 36), (18, 42)]))
  expect not is_legible(samples.sliced(:square, [(0, 24)]))
}

test "many tries give a figure, and its cuts are all different" (seed: u32, pie: Pie) {
  var rng = random.new(seed), found = 0
  for _ in 0..60 {
    sliced = attempt(edit rng, pie) else continue
    found += 1
    expect Set.of(sliced.figure.cuts).size == sliced.figure.cuts.size
  }

  expect found > 0
}
