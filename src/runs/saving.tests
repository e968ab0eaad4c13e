// Where the cards are saved, and what an earlier run leaves there.
import server/scenarios { read_file, run_command, write_file }
import /src/main { saved, with_tool }

test "the cards are saved in the folder that's named, or else in cards" with scenarios {
  with_tool(() => {
    expect run_command("-n 2 --seed 4").exit_code == 0
    expect run_command("-n 1 --seed 4 -o class/monday").exit_code == 0
    first = read_file("cards/card-01-front.svg") else panic("not saved")
    expect first.starts_with("<svg ") and first.contains("Card 1 · seed 4")
    expect read_file("class/monday/card-01-front.svg") == first
    expect read_file("cards/card-02-front.svg") is not none
    expect read_file("cards/card-02-back.svg")?.contains("Card 2 · seed 4") == true
    expect read_file("cards/card-03-front.svg") is none
  })
}

test "a smaller run replaces the first cards, and leaves the rest" with scenarios {
  with_tool(() => {
    expect run_command("-n 2 --seed 4").exit_code == 0
    before = saved("cards", 2)
    expect run_command("-n 1 --seed 5").exit_code == 0
    expect run_command("-n 1 --seed 5 -o fresh").exit_code == 0
    expect saved("cards", 2) == saved("fresh", 1) + before[2..]
    expect saved("fresh", 1).all(side => side.contains("Card 1 · seed 5"))
  })
}

test "a folder that can't be made is reported" with scenarios {
  with_tool(() => {
    write_file("notes", "mine")
    ran = run_command("-o notes")
    expect ran.exit_code == 3 and ran.stdout == "" and ran.stderr.contains("notes")
    expect read_file("notes") == "mine"
  })
}
