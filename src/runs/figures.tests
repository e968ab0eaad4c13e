// The cards, maps and refusals that --figures gives.
import server/scenarios { run_command, write_file }
import /src/main { is_saved, run_figures, with_tool }
import ./entries

test "my own lines are given back in their standard form" with scenarios {
  with_tool(() => {
    text = "square D-B C-A DC1/2-BA1/2 BC1/2-DA1/2 AB1/2-BC1/2 BC1/2-CD1/2 CD1/2-DA1/2 AD1/2-AB1/2"
      + " shade 7 1 4\nsquare CB3/4-A shade 2\n"
    ran = run_figures(text, "--lines")
    expect ran.exit_code == 0
    expect ran.stdout
      == """
        Card 1: 3/16 of the square is shaded.
          Figure: square A-C AB1/2-BC1/2 AB1/2-CD1/2 AB1/2-DA1/2 B-D BC1/2-CD1/2 BC1/2-DA1/2 CD1/2-DA1/2 shade 1 4 7
          1. Divide the square into 16 identical triangles.
          2. Count them: 3 of the 16 are shaded.


        """
        + entries.marked_eighth(2, "square A-BC1/4 shade 2")
  })
}

test "a strip, a half and like triangles each take one step" with scenarios {
  with_tool(() => {
    text = "square AB1/3-CD1/2 shade 2\nhexagon A-D shade 1\nhexagon A-C C-E A-E shade 3\n"
    ran = run_figures(text, "--steps 1")
    expect ran.exit_code == 0
    expect ran.stdout == """
      Card 1: 7/12 of the square is shaded.
        1. Start with a strip with ends 2/3 and 1/2.
           1/2 × ( 2/3 + 1/2 ) = 7/12

      Card 2: 1/2 of the hexagon is shaded.
        1. Start with half of the pie, on one side of a cut through the center.

      Card 3: 1/2 of the hexagon is shaded.
        1. From the whole, take away 3 triangles, each with base 1 and height 1/2.
           3 × 1/3 × 1 × 1/2 = 1/2
           1 − 1/2 = 1/2


      """
  })
}

test "a height is found once, however many steps use it" with scenarios {
  with_tool(() => {
    ran = run_figures("square A-CD1/2 AB1/2-C B-D shade 2 3\n", "--steps 99")
    expect ran.exit_code == 0
    expect ran.stdout == """
      Card 1: 5/12 of the square is shaded.
        1. Start with half of the pie, on one side of a cut through the center.
        2. These two triangles are similar. Their bases are 2 to 1, so their heights are too.
           height = 2/3
        3. Take away a triangle with base 1 and height 2/3.
           1/2 × 1 × 2/3 = 1/3
           1/2 − 1/3 = 1/6
        4. Add a triangle with base 1 and height 2/3.
           1/2 × 1 × 2/3 = 1/3
           1/6 + 1/3 = 1/2
        5. Take away a triangle with base 1/2 and height 1/3.
           1/2 × 1/2 × 1/3 = 1/12
           1/2 − 1/12 = 5/12


      """
  })
}

test "triangles with the same base and height go together, however each height is known"
    with scenarios {
  with_tool(() => {
    ran = run_figures(
      "square AB1/2-BC1/2 AB1/2-DA1/2 BC1/2-D C-DA1/2 shade 1 4\nsquare A-CD1/2 AB1/2-BC1/2 AB1/2-D\n",
      "--steps 2",
    )
    expect ran.exit_code == 0
    expect ran.stdout == entries.half_by_four_triangles(1) + """
      Map 2: the square has 5 regions.
        Region 1: 1/8, 2 steps
        Region 2: 1/2, 3 steps
        Region 3: 1/8, 3 steps
        Region 4: 1/8, 2 steps
        Region 5: 1/8, 1 step


      """
  })
}

test "a hexagon that's cut along its plain grid is counted" with scenarios {
  with_tool(() => {
    ran = run_figures("hexagon BC2/3-FA1/3 shade 2\nhexagon BC2/3-FA1/3\n")
    expect ran.exit_code == 0
    expect ran.stdout == """
      Card 1: 8/27 of the hexagon is shaded.
        1. Divide the hexagon into 54 identical triangles.
        2. Count them: 16 of the 54 are shaded.
           16/54 = 8/27

      Map 2: the hexagon has 2 regions.
        Region 1: 19/27, 2 steps
        Region 2: 8/27, 2 steps


      """
  })
}

test "a figure with no shading is saved as a map, and numbered along with the cards"
    with scenarios {
  with_tool(() => {
    ran = run_figures("""
      # Monday
      square A-BC1/2 B-CD1/2 C-DA1/2 D-AB1/2 shade 5

      hexagon A-D B-DE1/2 C-F
      square A-C B-CD1/2 shade 1 4
      """)
    expect ran.exit_code == 0
    expect ran.stdout == entries.counted_fifth(1) + """
      Map 2: the hexagon has 7 regions.
        Region 1: 1/18, 2 steps
        Region 2: 5/18, 4 steps
        Region 3: 11/72, no explanation
        Region 4: 1/72, no explanation
        Region 5: 1/6, 1 step
        Region 6: 1/8, no explanation
        Region 7: 5/24, no explanation

      Card 3: 5/12 of the square is shaded.
        1. These two triangles are similar. Their bases are 2 to 1, so their heights are too.
           height = 2/3
        2. Start with a triangle with base 1 and height 2/3.
           1/2 × 1 × 2/3 = 1/3
        3. Add a triangle with base 1/2 and height 1/3.
           1/2 × 1/2 × 1/3 = 1/12
           1/3 + 1/12 = 5/12


      """
    expect ["card-01-front", "map-02", "card-02-front", "card-03-back"].map(name => is_saved(name))
      == [true, true, false, true]
  })
}

test "a map is never refused for want of an explanation" with scenarios {
  with_tool(() => {
    ran = run_figures("square A-BC1/3 B-CD1/3 C-DA1/3 D-AB1/3\nsquare A-BC1/2\n", "--steps 1")
    expect ran.exit_code == 0
    expect ran.stdout
      == """
        Map 1: the square has 9 regions.
          Region 1: 1/60, no explanation
          Region 2: 2/15, no explanation
          Region 3: 1/60, no explanation
          Region 4: 2/15, no explanation
          Region 5: 2/5, no explanation
          Region 6: 2/15, no explanation
          Region 7: 1/60, no explanation
          Region 8: 2/15, no explanation
          Region 9: 1/60, no explanation


        """
        + entries.two_region_map(2)
  })
}

test "a file may have tabs, indents, CR LF and no last line end" with scenarios {
  with_tool(() => {
    text = "\u{feff}  # Friday\r\n\tsquare\tCB1/2-A   shade 2\r\n \t\r\nhexagon DE1/2-A"
    ran = run_figures(text, "--lines")
    expect ran.exit_code == 0
    expect ran.stdout == """
      Card 1: 1/4 of the square is shaded.
        Figure: square A-BC1/2 shade 2
        1. Start with a triangle with base 1 and height 1/2.
           1/2 × 1 × 1/2 = 1/4

      Map 2: the hexagon has 2 regions.
        Region 1: 1/3, no explanation
        Region 2: 2/3, no explanation


      """
  })
}

test "a byte-order mark is skipped, and a stray byte only matters in a figure" with scenarios {
  with_tool(() => {
    expect run_figures("\u{feff}square A-C shade 1\r\n").exit_code == 0
    stray: List<u8> = [0xe9]
    write_file("mine.txt", concat(["# caf", stray, "\nsquare A-C", stray, " shade 1\n"]))
    ran = run_command("--figures mine.txt")
    expect ran.exit_code == 2 and ran.stderr.starts_with("shaded: line 2: ")
  })
}

test "a refusal saves and prints nothing, and a wrong line outranks one that's unexplained"
    with scenarios {
  with_tool(() => {
    good = "square A-C B-D shade 1\n"
    sixths = "square AB1/2-C AB1/3-D shade 1\n"
    long = "hexagon A-D B-DE1/2 C-F shade 2\n"
    crowded = "shaded: line 3: side AB would need more than four equal parts\n"
    too_long = "shaded: line 2: needs 4 steps\n"
    for (text, exit_code, stderr) in [
      (good + "# sixths\n" + sixths, 2, crowded),
      (good + long, 1, too_long),
      (good + long + sixths, 2, too_long + crowded),
      ("", 2, "shaded: the file has no figures\n"),
      ("# Monday\n\n", 2, "shaded: the file has no figures\n"),
    ] {
      expect run_figures(text) == scenarios.CommandResult { exit_code: u8(exit_code), stderr }
      expect not is_saved("card-01-back")
    }

    expect run_figures(good + long, "--steps 4").exit_code == 0
  })
}

test "a card that would need an added line has no explanation" with scenarios {
  with_tool(() => {
    line = "hexagon A-DE1/2 shade 1\n"
    unexplained = "shaded: line 1: no explanation\n"
    expect run_figures(line, "--steps 6")
      == scenarios.CommandResult { exit_code: 1, stderr: unexplained }

    // A wrong line outranks that too.
    inexact = "shaded: line 2: a crossing can't be worked out exactly\n"
    expect run_figures(line + "square A-BC1/4 B-CD1/4\n")
      == scenarios.CommandResult { exit_code: 2, stderr: unexplained + inexact }
  })
}
