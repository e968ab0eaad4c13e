// How --first numbers the key, the files and the feet.
import server/scenarios { run_command }
import /src/main { foot_of, is_saved, run_figures, saved, sides, with_tool }
import ./entries

// How the foot of each of these files begins.
fn numbers_on(names: [Str]) -> List<Text> {
  names.map(name => "{foot_of(saved(name)).cut_text(" · ").0}")
}

test "--first 1 changes nothing" with scenarios {
  with_tool(() => {
    ran = run_command("--count 2 --seed 2027 --first 1")
    expect ran.exit_code == 0 and ran.stdout == "Seed 2027\n\n{entries.dealt_by_2027(1)}"
    expect run_command("--count 2 --seed 2027 -o plain") == ran
    expect sides(["01", "02"], "plain") == sides(["01", "02"])
    expect foot_of(saved("card-02-back")) == "Card 2 · seed 2027 · steps 3 · shape both"
  })
}

test "--first only renumbers dealt cards, which still start with a square" with scenarios {
  (first, numbers) = each((2, ["02", "03"]), (7, ["07", "08"]), (99, ["099", "100"]))
  with_tool(() => {
    expect run_command("--count 2 --seed 2027 -o plain").exit_code == 0
    ran = run_command("--count 2 --seed 2027 --lines --first {first}")
    renumbered = entries.dealt_by_2027_with_lines(first)
    expect ran.exit_code == 0 and ran.stdout == "Seed 2027\n\n{renumbered}"
    moved = sides(numbers)
    for index, plain in sides(["01", "02"], "plain") {
      foot = "Card {first + index / 2} · seed 2027 · steps 3 · shape both · first {first}"
      expect moved[index] == plain.replace(foot_of(plain), foot)
    }

    expect not is_saved("card-01-back")
  })
}

test "--first numbers my own cards and maps together" with scenarios {
  with_tool(() => {
    ran = run_figures(
      """
        # Tuesday
        square A-BC1/2 B-CD1/2 C-DA1/2 D-AB1/2 shade 5

        square A-BC1/2
        square A-C B-CD1/2 shade 4

        """,
      "--first 7",
    )
    expect ran.exit_code == 0
    expect ran.stdout == entries.counted_fifth(7) + entries.two_region_map(8) + """
      Card 9: 1/3 of the square is shaded.
        1. These two triangles are similar. Their bases are 2 to 1, so their heights are too.
           height = 2/3
        2. Start with a triangle with base 1 and height 2/3.
           1/2 × 1 × 2/3 = 1/3


      """
    expect numbers_on(["card-07-front", "card-07-back", "map-08", "card-09-front", "card-09-back"])
      == ["Card 7", "Card 7", "Map 8", "Card 9", "Card 9"]
  })
}

test "my own file names have as many digits as the last number" with scenarios {
  with_tool(() => {
    text = "square A-BC1/4 shade 2\nhexagon AB2/3-D B-E shade 1\nsquare A-BC1/2\n"
    ran = run_figures(text, "--first 99")
    expect ran.exit_code == 0
    expect ran.stdout
      == entries.marked_eighth(99) + entries.bow_tie_quarter(100) + entries.two_region_map(101)
    expect numbers_on(["card-099-front", "card-100-back", "map-101"])
      == ["Card 99", "Card 100", "Map 101"]
  })
}

test "the numbers go on past 9999" with scenarios {
  with_tool(() => {
    ran = run_figures("square BC1/2-A\nsquare CB3/4-A shade 2\n", "--first 9999 --lines")
    expect ran.exit_code == 0
    expect ran.stdout
      == entries.two_region_map(9999) + entries.marked_eighth(10000, "square A-BC1/4 shade 2")
    expect numbers_on(["map-09999", "card-10000-front"]) == ["Map 9999", "Card 10000"]
  })
}

test "with --first, a refusal still gives the line of my file" with scenarios {
  with_tool(() => {
    expect run_figures("square A-C B-D shade 1\nsquare A-C B-D shade 5\n", "--first 40")
      == scenarios.CommandResult {
        exit_code: 2,
        stderr: "shaded: line 2: there's no region 5, only 1 to 4\n",
      }

    expect not is_saved("card-40-back")
  })
}
