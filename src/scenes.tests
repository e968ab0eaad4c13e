import ./own

test "a step labels the triangle that was just compared, even if a marked one was found first" {
  line = "square AB1/2-BC1/2 AB1/2-DA1/2 BC1/2-D C-DA1/2 shade 1 4"
  :card(puzzle) = own.make_all(line, 2)[0] else panic("not a card")
  told = steps.of(puzzle)
  :comparing(bow_tie) = told[0].scene else panic("no bow tie")
  :moving(move, _) = told[1].scene else panic("no move")
  expect move.group.pieces[0].bow_tie() is none
  expect shapes_of(move.group)[0] == bow_tie.triangle
  expect measured_triangles(told[1].scene) == [bow_tie.triangle]
}
