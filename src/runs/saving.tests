// Where the cards are saved, and what an earlier run leaves there.
import server/scenarios { read_file, run_command, write_file }
import /src/main { is_saved, saved, sides, with_tool }

test "the cards are saved in the folder that's named, or else in cards" with scenarios {
  with_tool(() => {
    expect run_command("-n 2 --seed 4").exit_code == 0
    expect run_command("-n 1 --seed 4 -o class/monday").exit_code == 0
    first = saved("card-01-front")
    expect first.starts_with("<svg ") and first.contains("Card 1 · seed 4")
    expect saved("card-01-front", "class/monday") == first
    expect is_saved("card-02-front")
    expect saved("card-02-back").contains("Card 2 · seed 4")
    expect not is_saved("card-03-front")
  })
}

test "a smaller run replaces the first cards, and leaves the rest" with scenarios {
  with_tool(() => {
    expect run_command("-n 2 --seed 4").exit_code == 0
    before = sides(["01", "02"])
    expect run_command("-n 1 --seed 5").exit_code == 0
    expect run_command("-n 1 --seed 5 -o fresh").exit_code == 0
    expect sides(["01", "02"]) == sides(["01"], "fresh") + before[2..]
    expect sides(["01"], "fresh").all(side => side.contains("Card 1 · seed 5"))
  })
}

test "a folder that can't be made is reported" with scenarios {
  with_tool(() => {
    write_file("notes", "mine")
    ran = run_command(each("-o notes", "--seed 1 -o notes"))
    expect ran.exit_code == 3 and ran.stdout == "" and ran.stderr.contains("notes")
    expect read_file("notes") == "mine"
  })
}
