// No front gets another card's answer if a run fails, is stopped or meets another run.
import server/scenarios { run_command, write_file }
import /src/main { foot_of, run_figures, saved, sides, with_tool }

// Whether any answer on the first card's back is the answer to its front.
fn is_safe_to_print() -> Bool {
  front_side = saved("card-01-front")
  back_side = saved("card-01-back")
  not back_side.contains("is shaded") or foot_of(back_side) == foot_of(front_side)
}

test "a back that can't be replaced isn't left with a new front" with scenarios {
  with_tool(() => {
    expect run_command("-n 1 --seed 4").exit_code == 0
    before = sides(["01"])
    scenarios.main_host().edit_disk(disk => disk.denied = ["cards/card-01-back.svg"])
    expect run_command("-n 1 --seed 5").exit_code == 3
    scenarios.main_host().edit_disk(disk => disk.denied = [])
    expect sides(["01"]).map(side => foot_of(side)) == before.map(side => foot_of(side))
  })
}

test "however a run is stopped, no front has another card's answer on its back" with scenarios {
  with_tool(() => {
    expect run_command("-n 1 --seed 4 --steps 1").exit_code == 0
    ran = simulate(() => run_command("-n 1 --seed 5 --steps 1"))
    expect is_safe_to_print()

    // Running it again finishes the card.
    if ran.exit_code != 0 { expect run_command("-n 1 --seed 5 --steps 1").exit_code == 0 }
    expect sides(["01"]).all(side => side.contains("is shaded") and side.contains("seed 5"))
  })
}

test "however a run of my own figures is stopped, no front has another card's answer"
    with scenarios {
  with_tool(() => {
    expect run_figures("square A-BC1/2 shade 1").exit_code == 0
    write_file("other.txt", "square A-BC1/2 shade 2")
    _ = simulate(() => run_command("--figures other.txt"))
    expect is_safe_to_print()
  })
}

test "two runs into one folder at the same time don't mix their cards" with scenarios {
  with_tool(() => {
    scenarios.check_concurrent("-n 1 --seed 4 --steps 1", "-n 1 --seed 5 --steps 1")
  })
}

test "a run of my own figures takes turns with one that deals" with scenarios {
  with_tool(() => {
    write_file("mine.txt", "square A-BC1/2 shade 1")
    scenarios.check_concurrent("--figures mine.txt", "-n 1 --seed 5 --steps 1")
  })
}
