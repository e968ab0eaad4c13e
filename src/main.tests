// These tests run the real main on a simulated machine.
import server/scenarios { read_file, run_command, write_file }

fn with_tool(scene: fn()) { scenarios.run(main, autostart: false, scene) }

fn headings(key_text: Str) -> List<Text> {
  key_text.lines().filter(line => line.starts_with("Card ")).map(line => "{line}")
}

test "with no options, it makes six cards of both shapes" with scenarios {
  with_tool(() => {
    ran = run_command("")
    expect ran.exit_code == 0 and ran.stderr == ""
    expect headings(ran.stdout).map(line => line.contains("square"))
      == [true, false, true, false, true, false]
  })
}

// The front and then the back of each card.
fn saved(folder: Str, count: Int) -> List<Text> {
  List.filled_by(2 * count, index => {
    side = if index % 2 == 0 { "front" } else { "back" }
    read_file("{folder}/card-0{index / 2 + 1}-{side}.svg") else panic("not saved")
  })
}

test "the seed that's printed makes the same cards again, even a year later" with scenarios {
  with_tool(() => {
    first = run_command("-n 2")
    seed = first.stdout.lines()[0].strip_prefix("Seed ") else panic("no seed")
    scenarios.move_clock(365 * 24h)
    expect run_command("-n 2 --seed {seed} -o again") == first
    expect saved("again", 2) == saved("cards", 2)
  })
}

test "a smaller run replaces the first cards, and leaves the rest" with scenarios {
  with_tool(() => {
    expect run_command("-n 2 --seed 4").exit_code == 0
    before = saved("cards", 2)
    expect run_command("-n 1 --seed 5").exit_code == 0
    expect run_command("-n 1 --seed 5 -o fresh").exit_code == 0
    expect saved("cards", 2) == saved("fresh", 1) + before[2..]
    expect saved("fresh", 1).all(side => side.contains("Card 1 · seed 5"))
  })
}

test "the shape and the number of steps are obeyed" with scenarios {
  with_tool(() => {
    printed = run_command("-n 4 --shape hexagon --steps 1 --seed 3").stdout
    expect headings(printed).count(line => line.contains("hexagon")) == 4
    expect printed.count("\n  1. ") == 4 and printed.count("\n  2. ") == 0
  })
}

test "a wrong option is refused" with scenarios {
  with_tool(() => {
    for arguments in ["-n 0", "--steps 0", "--steps many", "--shape circle", "--seed 1.5"] {
      ran = run_command(arguments)
      expect ran.exit_code == 2 and ran.stdout == "" and ran.stderr.starts_with("shaded: ")
    }
  })
}

test "an option that's given twice is refused by name" with scenarios {
  (arguments, name) = each(
    ("--figures mon.txt --figures tue.txt", "--figures"),
    ("--figures missing.txt --figures tue.txt", "--figures"),
    ("--seed 1 --seed 2", "--seed"),
    ("--seed=1 --lines --seed 1", "--seed"),
    ("-n 1 --count 2", "--count"),
    ("--first 1 --first 2", "--first"),
    ("--steps 2 --steps 3", "--steps"),
    ("--shape square --shape both", "--shape"),
    ("--lines --lines", "--lines"),
    ("-o cards --out cards", "--out"),
  )

  with_tool(() => {
    write_file("mon.txt", "square A-BC1/2 shade 2\n")
    write_file("tue.txt", "square A-C shade 1\n")
    ran = run_command(arguments)
    expect ran.exit_code == 2 and ran.stdout == ""
    expect ran.stderr.starts_with("shaded: {name} was given twice")
    expect read_file("cards/card-01-back.svg") is none
  })
}

test "the cards are saved in the folder that's named, or else in cards" with scenarios {
  with_tool(() => {
    expect run_command("-n 2 --seed 4").exit_code == 0
    expect run_command("-n 1 --seed 4 -o class/monday").exit_code == 0
    first = read_file("cards/card-01-front.svg") else panic("not saved")
    expect first.starts_with("<svg ") and first.contains("Card 1 · seed 4")
    expect read_file("class/monday/card-01-front.svg") == first
    expect read_file("cards/card-02-front.svg") is not none
    expect read_file("cards/card-02-back.svg")?.contains("Card 2 · seed 4") == true
    expect read_file("cards/card-03-front.svg") is none
  })
}

test "a folder that can't be made is reported" with scenarios {
  with_tool(() => {
    write_file("notes", "mine")
    ran = run_command("-o notes")
    expect ran.exit_code == 3 and ran.stdout == "" and ran.stderr.contains("notes")
    expect read_file("notes") == "mine"
  })
}

fn foot_of(side: Str) -> Text {
  line = side.lines().last_where(each_line => each_line.starts_with("<text")) else panic("no text")
  (line.cut('>').1 else panic("no tag")).trim_suffix("</text>")
}

test "a card that's left from a run with the same seed can be told from the new ones"
    with scenarios {
  with_tool(() => {
    expect run_command("-n 2 --seed 7 --shape hexagon").exit_code == 0
    expect run_command("-n 1 --seed 7 --shape square").exit_code == 0
    expect run_command("-n 2 --seed 7 --shape square -o fresh").exit_code == 0
    expect foot_of(saved("cards", 2)[2]) != foot_of(saved("fresh", 2)[2])
  })
}

test "a back that can't be replaced isn't left with a new front" with scenarios {
  with_tool(() => {
    expect run_command("-n 1 --seed 4").exit_code == 0
    before = saved("cards", 1)
    scenarios.main_host().edit_disk(disk => disk.denied = ["cards/card-01-back.svg"])
    expect run_command("-n 1 --seed 5").exit_code == 3
    scenarios.main_host().edit_disk(disk => disk.denied = [])
    expect saved("cards", 1).map(side => foot_of(side)) == before.map(side => foot_of(side))
  })
}

// Whether any answer on the first card's back is the answer to its front.
fn is_safe_to_print() -> Bool {
  [front_side, back_side] = saved("cards", 1) else panic("a card has two sides")
  not back_side.contains("is shaded") or foot_of(back_side) == foot_of(front_side)
}

test "however a run is stopped, no front has another card's answer on its back" with scenarios {
  with_tool(() => {
    expect run_command("-n 1 --seed 4 --steps 1").exit_code == 0
    ran = simulate(() => run_command("-n 1 --seed 5 --steps 1"))
    expect is_safe_to_print()

    // Running it again finishes the card.
    if ran.exit_code != 0 { expect run_command("-n 1 --seed 5 --steps 1").exit_code == 0 }
    expect saved("cards", 1).all(side => side.contains("is shaded") and side.contains("seed 5"))
  })
}

test "two runs into one folder at the same time don't mix their cards" with scenarios {
  with_tool(() => {
    scenarios.check_concurrent("-n 1 --seed 4 --steps 1", "-n 1 --seed 5 --steps 1")
  })
}

const key_for_2027 = """
  Card 1: 1/5 of the square is shaded.
    Figure: square A-BC1/2 AB1/2-D B-CD1/2 C-DA1/2 shade 1 3 7 9
    1. Divide the square into 20 identical triangles.
    2. Count them: 4 of the 20 are shaded.
       4/20 = 1/5

  Card 2: 1/4 of the hexagon is shaded.
    Figure: hexagon AB2/3-D B-E shade 1
    1. These two triangles are similar. Their bases are 3 to 1, so their heights are too.
       height = 3/4
    2. Start with a triangle with base 1 and height 3/4.
       1/3 × 1 × 3/4 = 1/4


  """

test "--lines gives each dealt card's line, and changes nothing else" with scenarios {
  with_tool(() => {
    ran = run_command("--count 2 --seed 2027 --lines")
    expect ran.exit_code == 0 and ran.stdout == "Seed 2027\n\n{key_for_2027}"
    expect run_command("--count 2 --seed 2027 -o plain").stdout.lines()
      == ran.stdout.lines().filter(line => not line.starts_with("  Figure: "))
    expect saved("plain", 2) == saved("cards", 2)
  })
}

fn run_figures(text: Str, options: Str = "") -> scenarios.CommandResult {
  write_file("mine.txt", text)
  run_command("--figures mine.txt {options}")
}

// A side of a card without its foot.
fn above_foot(side: Str) -> Text { side.replace(foot_of(side), "") }

test "the lines of dealt cards make those cards again, with no seed" with scenarios {
  with_tool(() => {
    expect run_command("--count 2 --seed 2027 -o dealt").exit_code == 0
    ran = run_figures(
      "square A-BC1/2 AB1/2-D B-CD1/2 C-DA1/2 shade 1 3 7 9\nhexagon AB2/3-D B-E shade 1\n",
      "--lines",
    )
    expect ran.exit_code == 0 and ran.stdout == key_for_2027 and ran.stderr == ""
    expect saved("cards", 2).map(side => above_foot(side))
      == saved("dealt", 2).map(side => above_foot(side))
    expect not saved("cards", 2).any(side => side.contains("seed"))
  })
}

test "my own lines are given back in their standard form" with scenarios {
  with_tool(() => {
    text = "square D-B C-A DC1/2-BA1/2 BC1/2-DA1/2 AB1/2-BC1/2 BC1/2-CD1/2 CD1/2-DA1/2 AD1/2-AB1/2"
      + " shade 7 1 4\nsquare CB3/4-A shade 2\n"
    ran = run_figures(text, "--lines")
    expect ran.exit_code == 0
    expect ran.stdout == """
      Card 1: 3/16 of the square is shaded.
        Figure: square A-C AB1/2-BC1/2 AB1/2-CD1/2 AB1/2-DA1/2 B-D BC1/2-CD1/2 BC1/2-DA1/2 CD1/2-DA1/2 shade 1 4 7
        1. Divide the square into 16 identical triangles.
        2. Count them: 3 of the 16 are shaded.

      Card 2: 1/8 of the square is shaded.
        Figure: square A-BC1/4 shade 2
        1. Start with a triangle with base 1 and height 1/4.
           1/2 × 1 × 1/4 = 1/8


      """
  })
}

test "a refusal saves and prints nothing, and a wrong line outranks one that's unexplained"
    with scenarios {
  with_tool(() => {
    good = "square A-C B-D shade 1\n"
    sixths = "square AB1/2-C AB1/3-D shade 1\n"
    long = "hexagon A-D B-DE1/2 C-F shade 2\n"
    crowded = "shaded: line 3: side AB would need more than four equal parts\n"
    too_long = "shaded: line 2: needs 4 steps\n"
    for (text, exit_code, stderr) in [
      (good + "# sixths\n" + sixths, 2, crowded),
      (good + long, 1, too_long),
      (good + long + sixths, 2, too_long + crowded),
      ("", 2, "shaded: the file has no figures\n"),
      ("# Monday\n\n", 2, "shaded: the file has no figures\n"),
    ] {
      expect run_figures(text) == scenarios.CommandResult { exit_code: u8(exit_code), stderr }
      expect read_file("cards/card-01-back.svg") is none
    }

    expect run_figures(good + long, "--steps 4").exit_code == 0
  })
}

test "--figures needs a file that can be read, and no options for dealing" with scenarios {
  with_tool(() => {
    missing = run_command("--figures mine.txt")
    expect missing.exit_code == 2 and missing.stdout == "" and missing.stderr.contains("mine.txt")
    for (name, value) in [("seed", "7"), ("count", "6"), ("shape", "both")] {
      ran = run_figures("square A-C B-D shade 1\n", "--{name} {value}")
      expect ran.exit_code == 2 and ran.stdout == "" and ran.stderr.contains(name)
    }

    expect read_file("cards/card-01-back.svg") is none
  })
}

test "a byte-order mark is skipped, and a stray byte only matters in a figure" with scenarios {
  with_tool(() => {
    expect run_figures("\u{feff}square A-C shade 1\r\n").exit_code == 0
    stray: List<u8> = [0xe9]
    write_file("mine.txt", concat(["# caf", stray, "\nsquare A-C", stray, " shade 1\n"]))
    ran = run_command("--figures mine.txt")
    expect ran.exit_code == 2 and ran.stderr.starts_with("shaded: line 2: ")
  })
}

test "my own cards have different feet, even if only one cut or region differs" with scenarios {
  with_tool(() => {
    lines = [
      "square A-C shade 1",
      "square A-C shade 2",
      "square B-D shade 1",
      "hexagon A-C shade 1",
    ]
    feet = lines.map(line => {
      expect run_figures(line).exit_code == 0
      expect foot_of(saved("cards", 1)[0]) == foot_of(saved("cards", 1)[1])
      foot_of(saved("cards", 1)[0])
    })

    expect Set.of(feet).size == lines.size
  })
}

test "however a run of my own figures is stopped, no front has another card's answer"
    with scenarios {
  with_tool(() => {
    expect run_figures("square A-BC1/2 shade 1").exit_code == 0
    write_file("other.txt", "square A-BC1/2 shade 2")
    _ = simulate(() => run_command("--figures other.txt"))
    expect is_safe_to_print()
  })
}

test "a run of my own figures takes turns with one that deals" with scenarios {
  with_tool(() => {
    write_file("mine.txt", "square A-BC1/2 shade 1")
    scenarios.check_concurrent("--figures mine.txt", "-n 1 --seed 5 --steps 1")
  })
}

test "a figure with no shading is saved as a map, and numbered along with the cards"
    with scenarios {
  with_tool(() => {
    ran = run_figures("""
      # Monday
      square A-BC1/2 B-CD1/2 C-DA1/2 D-AB1/2 shade 5

      hexagon A-D B-DE1/2 C-F
      square A-C B-CD1/2 shade 1 4
      """)
    expect ran.exit_code == 0
    expect ran.stdout == """
      Card 1: 1/5 of the square is shaded.
        1. Divide the square into 20 identical triangles.
        2. Count them: 4 of the 20 are shaded.
           4/20 = 1/5

      Map 2: the hexagon has 7 regions.
        Region 1: 1/18, 2 steps
        Region 2: 5/18, 4 steps
        Region 3: 11/72, no explanation
        Region 4: 1/72, no explanation
        Region 5: 1/6, 1 step
        Region 6: 1/8, no explanation
        Region 7: 5/24, no explanation

      Card 3: 5/12 of the square is shaded.
        1. These two triangles are similar. Their bases are 2 to 1, so their heights are too.
           height = 2/3
        2. Start with a triangle with base 1 and height 2/3.
           1/2 × 1 × 2/3 = 1/3
        3. Add a triangle with base 1/2 and height 1/3.
           1/2 × 1/2 × 1/3 = 1/12
           1/3 + 1/12 = 5/12


      """
    expect ["card-01-front", "map-02", "card-02-front", "card-03-back"].map(
      name => read_file("cards/{name}.svg") is not none
    ) == [true, true, false, true]
  })
}

test "a map is never refused for want of an explanation" with scenarios {
  with_tool(() => {
    ran = run_figures("square A-BC1/3 B-CD1/3 C-DA1/3 D-AB1/3\nsquare A-BC1/2\n", "--steps 1")
    expect ran.exit_code == 0
    expect ran.stdout == """
      Map 1: the square has 9 regions.
        Region 1: 1/60, no explanation
        Region 2: 2/15, no explanation
        Region 3: 1/60, no explanation
        Region 4: 2/15, no explanation
        Region 5: 2/5, no explanation
        Region 6: 2/15, no explanation
        Region 7: 1/60, no explanation
        Region 8: 2/15, no explanation
        Region 9: 1/60, no explanation

      Map 2: the square has 2 regions.
        Region 1: 3/4, 1 step
        Region 2: 1/4, 1 step


      """
  })
}

test padded {
  1, 1, 1                     => "01"
  1, 1, 99                    => "01"
  1, 1, 100                   => "001"
  98, 98, 2                   => "98"
  98, 98, 3                   => "098"
  9999, 9999, 1               => "9999"
  9999, 9999, 2               => "09999"
  9999, 9999, Int.max_value() => "0000000000000009999"
}

// The foot of each of the files in cards/ that are named.
fn feet_of(names: [Str]) -> List<Text> {
  names.map(name => foot_of(read_file("cards/{name}.svg") else panic("{name} wasn't saved")))
}

test "--first is a whole number from 1 to 9999" with scenarios {
  with_tool(() => {
    for value in ["0", "10000", "-1", "1.5", "seven", "99999999999999999999"] {
      for ran in [run_command("--first {value}"), run_figures("square A-C", "--first {value}")] {
        expect ran.exit_code == 2 and ran.stdout == "" and ran.stderr.contains("--first")
      }
    }
  })
}

test "--first 1 changes nothing" with scenarios {
  with_tool(() => {
    ran = run_command("--count 2 --seed 2027 --first 1")
    expect ran.exit_code == 0
      and ran.stdout.lines()
        == "Seed 2027\n\n{key_for_2027}".lines().filter(line => not line.starts_with("  Figure: "))
    expect run_command("--count 2 --seed 2027 -o plain") == ran
    expect saved("plain", 2) == saved("cards", 2)
    expect feet_of(["card-02-back"]) == ["Card 2 · seed 2027 · steps 3 · shape both"]
  })
}

test "--first only renumbers dealt cards, which still start with a square" with scenarios {
  (first, names) = each((2, ["02", "03"]), (7, ["07", "08"]), (99, ["099", "100"]))
  with_tool(() => {
    expect run_command("--count 2 --seed 2027 -o plain").exit_code == 0
    ran = run_command("--count 2 --seed 2027 --lines --first {first}")
    renumbered =
      key_for_2027.replace("Card 2:", "Card {first + 1}:").replace("Card 1:", "Card {first}:")
    expect ran.exit_code == 0 and ran.stdout == "Seed 2027\n\n{renumbered}"
    for index, plain in saved("plain", 2) {
      name = "card-{names[index / 2]}-{if index % 2 == 0 { "front" } else { "back" }}"
      foot = "Card {first + index / 2} · seed 2027 · steps 3 · shape both · first {first}"
      expect read_file("cards/{name}.svg") == plain.replace(foot_of(plain), foot)
    }

    expect read_file("cards/card-01-back.svg") is none
  })
}

test "one seed's cards have different feet, even where --first gives them the same number"
    with scenarios {
  with_tool(() => {
    expect run_command("-n 2 --seed 4").exit_code == 0
    before = saved("cards", 2)
    expect run_command("-n 1 --seed 4 --first 2").exit_code == 0
    after = saved("cards", 2)
    expect after[..2] == before[..2]
    for side in 2..4 {
      expect above_foot(after[side]) != above_foot(before[side])
      expect foot_of(after[side]) != foot_of(before[side])
    }
  })
}

test "--first numbers my own cards and maps together" with scenarios {
  with_tool(() => {
    ran = run_figures(
      """
        # Tuesday
        square A-BC1/2 B-CD1/2 C-DA1/2 D-AB1/2 shade 5

        square A-BC1/2
        square A-C B-CD1/2 shade 4

        """,
      "--first 7",
    )
    expect ran.exit_code == 0
    expect ran.stdout == """
      Card 7: 1/5 of the square is shaded.
        1. Divide the square into 20 identical triangles.
        2. Count them: 4 of the 20 are shaded.
           4/20 = 1/5

      Map 8: the square has 2 regions.
        Region 1: 3/4, 1 step
        Region 2: 1/4, 1 step

      Card 9: 1/3 of the square is shaded.
        1. These two triangles are similar. Their bases are 2 to 1, so their heights are too.
           height = 2/3
        2. Start with a triangle with base 1 and height 2/3.
           1/2 × 1 × 2/3 = 1/3


      """
    expect numbers_on(["card-07-front", "card-07-back", "map-08", "card-09-front", "card-09-back"])
      == ["Card 7", "Card 7", "Map 8", "Card 9", "Card 9"]
  })
}

// How each of those feet begins.
fn numbers_on(names: [Str]) -> List<Text> { feet_of(names).map(foot => "{foot.cut_text(" · ").0}") }

test "my own file names have as many digits as the last number" with scenarios {
  with_tool(() => {
    text = "square A-BC1/4 shade 2\nhexagon AB2/3-D B-E shade 1\nsquare A-BC1/2\n"
    ran = run_figures(text, "--first 99")
    expect ran.exit_code == 0
    expect ran.stdout == """
      Card 99: 1/8 of the square is shaded.
        1. Start with a triangle with base 1 and height 1/4.
           1/2 × 1 × 1/4 = 1/8

      Card 100: 1/4 of the hexagon is shaded.
        1. These two triangles are similar. Their bases are 3 to 1, so their heights are too.
           height = 3/4
        2. Start with a triangle with base 1 and height 3/4.
           1/3 × 1 × 3/4 = 1/4

      Map 101: the square has 2 regions.
        Region 1: 3/4, 1 step
        Region 2: 1/4, 1 step


      """
    expect numbers_on(["card-099-front", "card-100-back", "map-101"])
      == ["Card 99", "Card 100", "Map 101"]
  })
}

test "the numbers go on past 9999" with scenarios {
  with_tool(() => {
    ran = run_figures("square BC1/2-A\nsquare CB3/4-A shade 2\n", "--first 9999 --lines")
    expect ran.exit_code == 0
    expect ran.stdout == """
      Map 9999: the square has 2 regions.
        Region 1: 3/4, 1 step
        Region 2: 1/4, 1 step

      Card 10000: 1/8 of the square is shaded.
        Figure: square A-BC1/4 shade 2
        1. Start with a triangle with base 1 and height 1/4.
           1/2 × 1 × 1/4 = 1/8


      """
    expect numbers_on(["map-09999", "card-10000-front"]) == ["Map 9999", "Card 10000"]
  })
}

test "with --first, a refusal still gives the line of my file" with scenarios {
  with_tool(() => {
    expect run_figures("square A-C B-D shade 1\nsquare A-C B-D shade 5\n", "--first 40")
      == scenarios.CommandResult {
        exit_code: 2,
        stderr: "shaded: line 2: there's no region 5, only 1 to 4\n",
      }

    expect read_file("cards/card-40-back.svg") is none
  })
}

const four_triangles = """
    1. These two triangles are similar. Their bases are 1 to 1, so their heights are too.
       height = 1/2
    2. From the whole, take away 4 triangles, each with base 1/2 and height 1/2.
       4 × 1/2 × 1/2 × 1/2 = 1/2
       1 − 1/2 = 1/2

  """

test "triangles with the same base and height go together, however each height is known"
    with scenarios {
  with_tool(() => {
    ran = run_figures(
      "square AB1/2-BC1/2 AB1/2-DA1/2 BC1/2-D C-DA1/2 shade 1 4\nsquare A-CD1/2 AB1/2-BC1/2 AB1/2-D\n",
      "--steps 2",
    )
    expect ran.exit_code == 0
    expect ran.stdout == """
      Card 1: 1/2 of the square is shaded.
      {four_triangles}
      Map 2: the square has 5 regions.
        Region 1: 1/8, 2 steps
        Region 2: 1/2, 3 steps
        Region 3: 1/8, 3 steps
        Region 4: 1/8, 2 steps
        Region 5: 1/8, 1 step


      """
  })
}

test "a dealt card's triangles go together too, and it's still the same puzzle" with scenarios {
  with_tool(() => {
    expect run_command("--seed 113 -n 3 --lines").stdout.ends_with("""
      Card 3: 1/2 of the square is shaded.
        Figure: square A-CD1/2 AB1/2-BC1/2 AB1/2-D BC1/2-CD1/2 shade 3 4
      {four_triangles}

      """)
  })
}

test "a hexagon that's cut along its plain grid is counted" with scenarios {
  with_tool(() => {
    ran = run_figures("hexagon BC2/3-FA1/3 shade 2\nhexagon BC2/3-FA1/3\n")
    expect ran.exit_code == 0
    expect ran.stdout == """
      Card 1: 8/27 of the hexagon is shaded.
        1. Divide the hexagon into 54 identical triangles.
        2. Count them: 16 of the 54 are shaded.
           16/54 = 8/27

      Map 2: the hexagon has 2 regions.
        Region 1: 19/27, 2 steps
        Region 2: 8/27, 2 steps


      """
  })
}
