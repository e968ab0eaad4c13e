// What the options mean by default, and which are refused.
import server/scenarios { run_command, write_file }
import /src/main { is_saved, run_figures, with_tool }

fn headings(key_text: Str) -> List<Text> {
  key_text.lines().filter(line => line.starts_with("Card ")).map(line => "{line}")
}

test "with no options, it makes six cards of both shapes" with scenarios {
  with_tool(() => {
    ran = run_command("")
    expect ran.exit_code == 0 and ran.stderr == ""
    expect headings(ran.stdout).map(line => line.contains("square"))
      == [true, false, true, false, true, false]
  })
}

test "the shape and the number of steps are obeyed" with scenarios {
  with_tool(() => {
    printed = run_command("-n 4 --shape hexagon --steps 1 --seed 3").stdout
    expect headings(printed).count(line => line.contains("hexagon")) == 4
    expect printed.count("\n  1. ") == 4 and printed.count("\n  2. ") == 0
  })
}

test "a wrong option is refused" with scenarios {
  with_tool(() => {
    for arguments in ["-n 0", "--steps 0", "--steps many", "--shape circle", "--seed 1.5"] {
      ran = run_command(arguments)
      expect ran.exit_code == 2 and ran.stdout == "" and ran.stderr.starts_with("shaded: ")
    }
  })
}

test "--first is a whole number from 1 to 9999" with scenarios {
  with_tool(() => {
    for value in ["0", "10000", "-1", "1.5", "seven", "99999999999999999999"] {
      for ran in [run_command("--first {value}"), run_figures("square A-C", "--first {value}")] {
        expect ran.exit_code == 2 and ran.stdout == "" and ran.stderr.contains("--first")
      }
    }
  })
}

test "an option that's given twice is refused by name" with scenarios {
  (arguments, name) = each(
    ("--figures mon.txt --figures tue.txt", "--figures"),
    ("--figures missing.txt --figures tue.txt", "--figures"),
    ("--seed 1 --seed 2", "--seed"),
    ("--seed=1 --lines --seed 1", "--seed"),
    ("-n 1 --count 2", "--count"),
    ("--first 1 --first 2", "--first"),
    ("--steps 2 --steps 3", "--steps"),
    ("--shape square --shape both", "--shape"),
    ("--lines --lines", "--lines"),
    ("-o cards --out cards", "--out"),
  )

  with_tool(() => {
    write_file("mon.txt", "square A-BC1/2 shade 2\n")
    write_file("tue.txt", "square A-C shade 1\n")
    ran = run_command(arguments)
    expect ran.exit_code == 2 and ran.stdout == ""
    expect ran.stderr.starts_with("shaded: {name} was given twice")
    expect not is_saved("card-01-back")
  })
}

test "--figures needs a file that can be read, and no options for dealing" with scenarios {
  with_tool(() => {
    missing = run_command("--figures mine.txt")
    expect missing.exit_code == 2 and missing.stdout == "" and missing.stderr.contains("mine.txt")
    for (name, value) in [("seed", "7"), ("count", "6"), ("shape", "both")] {
      ran = run_figures("square A-C B-D shade 1\n", "--{name} {value}")
      expect ran.exit_code == 2 and ran.stdout == "" and ran.stderr.contains(name)
    }

    expect not is_saved("card-01-back")
  })
}
