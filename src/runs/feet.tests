// Different cards have different feet, so the cards in one folder can be told apart.
import server/scenarios { run_command }
import /src/main { above_foot, foot_of, run_figures, saved, sides, with_tool }

test "a card that's left from a run with the same seed can be told from the new ones"
    with scenarios {
  with_tool(() => {
    expect run_command("-n 2 --seed 7 --shape hexagon").exit_code == 0
    expect run_command("-n 1 --seed 7 --shape square").exit_code == 0
    expect run_command("-n 2 --seed 7 --shape square -o fresh").exit_code == 0
    expect foot_of(saved("card-02-front")) != foot_of(saved("card-02-front", "fresh"))
  })
}

test "one seed's cards have different feet, even where --first gives them the same number"
    with scenarios {
  with_tool(() => {
    expect run_command("-n 2 --seed 4").exit_code == 0
    before = sides(["01", "02"])
    expect run_command("-n 1 --seed 4 --first 2").exit_code == 0
    after = sides(["01", "02"])
    expect after[..2] == before[..2]
    for side in 2..4 {
      expect above_foot(after[side]) != above_foot(before[side])
      expect foot_of(after[side]) != foot_of(before[side])
    }
  })
}

test "my own cards have different feet, even if only one cut or region differs" with scenarios {
  with_tool(() => {
    lines = [
      "square A-C shade 1",
      "square A-C shade 2",
      "square B-D shade 1",
      "hexagon A-C shade 1",
    ]
    feet = lines.map(line => {
      expect run_figures(line).exit_code == 0
      foot = foot_of(saved("card-01-front"))
      expect foot_of(saved("card-01-back")) == foot
      foot
    })

    expect Set.of(feet).size == lines.size
  })
}
