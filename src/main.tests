// These tests run the real main on a simulated machine.
import server/scenarios { read_file, run_command, write_file }

fn with_tool(scene: fn()) { scenarios.run(main, autostart: false, scene) }

fn headings(key_text: Str) -> List<Text> {
  key_text.lines().filter(line => line.starts_with("Card ")).map(line => "{line}")
}

test "with no options, it makes six cards of both shapes" with scenarios {
  with_tool(() => {
    ran = run_command("")
    expect ran.exit_code == 0 and ran.stderr == ""
    expect headings(ran.stdout).map(line => line.contains("square"))
      == [true, false, true, false, true, false]
  })
}

// The front and then the back of each card.
fn saved(folder: Str, count: Int) -> List<Text> {
  List.filled_by(2 * count, index => {
    side = if index % 2 == 0 { "front" } else { "back" }
    read_file("{folder}/card-0{index / 2 + 1}-{side}.svg") else panic("not saved")
  })
}

test "the seed that's printed makes the same cards again, even a year later" with scenarios {
  with_tool(() => {
    first = run_command("-n 2")
    seed = first.stdout.lines()[0].strip_prefix("Seed ") else panic("no seed")
    scenarios.move_clock(365 * 24h)
    expect run_command("-n 2 --seed {seed} -o again") == first
    expect saved("again", 2) == saved("cards", 2)
  })
}

test "a smaller run replaces the first cards, and leaves the rest" with scenarios {
  with_tool(() => {
    expect run_command("-n 2 --seed 4").exit_code == 0
    before = saved("cards", 2)
    expect run_command("-n 1 --seed 5").exit_code == 0
    expect run_command("-n 1 --seed 5 -o fresh").exit_code == 0
    expect saved("cards", 2) == saved("fresh", 1) + before[2..]
    expect saved("fresh", 1).all(side => side.contains("Card 1 · seed 5"))
  })
}

test "the shape and the number of steps are obeyed" with scenarios {
  with_tool(() => {
    printed = run_command("-n 4 --shape hexagon --steps 1 --seed 3").stdout
    expect headings(printed).count(line => line.contains("hexagon")) == 4
    expect printed.count("\n  1. ") == 4 and printed.count("\n  2. ") == 0
  })
}

test "a wrong option is refused" with scenarios {
  with_tool(() => {
    for arguments in ["-n 0", "--steps 0", "--steps many", "--shape circle", "--seed 1.5"] {
      ran = run_command(arguments)
      expect ran.exit_code == 2 and ran.stdout == "" and ran.stderr.starts_with("shaded: ")
    }
  })
}

test "the cards are saved in the folder that's named, or else in cards" with scenarios {
  with_tool(() => {
    expect run_command("-n 2 --seed 4").exit_code == 0
    expect run_command("-n 1 --seed 4 -o class/monday").exit_code == 0
    first = read_file("cards/card-01-front.svg") else panic("not saved")
    expect first.starts_with("<svg ") and first.contains("Card 1 · seed 4")
    expect read_file("class/monday/card-01-front.svg") == first
    expect read_file("cards/card-02-front.svg") is not none
    expect read_file("cards/card-02-back.svg")?.contains("Card 2 · seed 4") == true
    expect read_file("cards/card-03-front.svg") is none
  })
}

test "a folder that can't be made is reported" with scenarios {
  with_tool(() => {
    write_file("notes", "mine")
    ran = run_command("-o notes")
    expect ran.exit_code == 3 and ran.stdout == "" and ran.stderr.contains("notes")
    expect read_file("notes") == "mine"
  })
}

fn foot_of(side: Str) -> Text {
  line = side.lines().last_where(each_line => each_line.starts_with("<text")) else panic("no text")
  (line.cut('>').1 else panic("no tag")).trim_suffix("</text>")
}

test "a card that's left from a run with the same seed can be told from the new ones"
    with scenarios {
  with_tool(() => {
    expect run_command("-n 2 --seed 7 --shape hexagon").exit_code == 0
    expect run_command("-n 1 --seed 7 --shape square").exit_code == 0
    expect run_command("-n 2 --seed 7 --shape square -o fresh").exit_code == 0
    expect foot_of(saved("cards", 2)[2]) != foot_of(saved("fresh", 2)[2])
  })
}

test "a back that can't be replaced isn't left with a new front" with scenarios {
  with_tool(() => {
    expect run_command("-n 1 --seed 4").exit_code == 0
    before = saved("cards", 1)
    scenarios.main_host().edit_disk(disk => disk.denied = ["cards/card-01-back.svg"])
    expect run_command("-n 1 --seed 5").exit_code == 3
    scenarios.main_host().edit_disk(disk => disk.denied = [])
    expect saved("cards", 1).map(side => foot_of(side)) == before.map(side => foot_of(side))
  })
}

// Whether any answer on the first card's back is the answer to its front.
fn is_safe_to_print() -> Bool {
  [front_side, back_side] = saved("cards", 1) else panic("a card has two sides")
  not back_side.contains("is shaded") or foot_of(back_side) == foot_of(front_side)
}

test "however a run is stopped, no front has another card's answer on its back" with scenarios {
  with_tool(() => {
    expect run_command("-n 1 --seed 4 --steps 1").exit_code == 0
    ran = simulate(() => run_command("-n 1 --seed 5 --steps 1"))
    expect is_safe_to_print()

    // Running it again finishes the card.
    if ran.exit_code != 0 { expect run_command("-n 1 --seed 5 --steps 1").exit_code == 0 }
    expect saved("cards", 1).all(side => side.contains("is shaded") and side.contains("seed 5"))
  })
}

test "two runs into one folder at the same time don't mix their cards" with scenarios {
  with_tool(() => {
    scenarios.check_concurrent("-n 1 --seed 4 --steps 1", "-n 1 --seed 5 --steps 1")
  })
}

const key_for_2027 = """
  Card 1: 1/5 of the square is shaded.
    Figure: square A-BC1/2 AB1/2-D B-CD1/2 C-DA1/2 shade 1 3 7 9
    1. Divide the square into 20 identical triangles.
    2. Count them: 4 of the 20 are shaded.
       4/20 = 1/5

  Card 2: 1/4 of the hexagon is shaded.
    Figure: hexagon AB2/3-D B-E shade 1
    1. These two triangles are similar. Their bases are 3 to 1, so their heights are too.
       height = 3/4
    2. Start with a triangle with base 1 and height 3/4.
       1/3 × 1 × 3/4 = 1/4


  """

test "--lines gives each dealt card's line, and changes nothing else" with scenarios {
  with_tool(() => {
    ran = run_command("--count 2 --seed 2027 --lines")
    expect ran.exit_code == 0 and ran.stdout == "Seed 2027\n\n{key_for_2027}"
    expect run_command("--count 2 --seed 2027 -o plain").stdout.lines()
      == ran.stdout.lines().filter(line => not line.starts_with("  Figure: "))
    expect saved("plain", 2) == saved("cards", 2)
  })
}
