// What a seed deals.
import server/scenarios { run_command }
import /src/main { above_foot, run_figures, sides, with_tool }
import ./entries

test "the seed that's printed makes the same cards again, even a year later" with scenarios {
  with_tool(() => {
    first = run_command("-n 2")
    seed = first.stdout.lines()[0].strip_prefix("Seed ") else panic("no seed")
    scenarios.move_clock(365 * 24h)
    expect run_command("-n 2 --seed {seed} -o again") == first
    expect sides(["01", "02"], "again") == sides(["01", "02"])
  })
}

test "--lines gives each dealt card's line, and changes nothing else" with scenarios {
  with_tool(() => {
    ran = run_command("--count 2 --seed 2027 --lines")
    expect ran.exit_code == 0 and ran.stdout == "Seed 2027\n\n{entries.dealt_by_2027_with_lines(1)}"
    expect run_command("--count 2 --seed 2027 -o plain").stdout.lines()
      == ran.stdout.lines().filter(line => not line.starts_with("  Figure: "))
    expect sides(["01", "02"], "plain") == sides(["01", "02"])
  })
}

test "the lines of dealt cards make those cards again, with no seed" with scenarios {
  with_tool(() => {
    expect run_command("--count 2 --seed 2027 -o dealt").exit_code == 0
    ran = run_figures(
      "square A-BC1/2 AB1/2-D B-CD1/2 C-DA1/2 shade 1 3 7 9\nhexagon AB2/3-D B-E shade 1\n",
      "--lines",
    )
    expect ran.exit_code == 0 and ran.stdout == entries.dealt_by_2027_with_lines(1)
    expect ran.stderr == ""
    expect sides(["01", "02"]).map(side => above_foot(side))
      == sides(["01", "02"], "dealt").map(side => above_foot(side))
    expect not sides(["01", "02"]).any(side => side.contains("seed"))
  })
}

test "a dealt card's triangles go together too, and it's still the same puzzle" with scenarios {
  with_tool(() => {
    line = "square A-CD1/2 AB1/2-BC1/2 AB1/2-D BC1/2-CD1/2 shade 3 4"
    printed = run_command("--seed 113 -n 3 --lines").stdout
    expect printed.ends_with(entries.half_by_four_triangles(3, line))
  })
}

test "a negative seed deals too" with scenarios {
  with_tool(() => {
    ran = run_command("-n 2 --shape hexagon --steps 1 --seed -7 --lines")
    expect ran.exit_code == 0
    expect ran.stdout == """
      Seed -7

      Card 1: 1/2 of the hexagon is shaded.
        Figure: hexagon A-BC1/2 BC1/2-F C-EF1/2 D-EF1/2 shade 1 3 5
        1. From the whole, take away 2 triangles, each with base 1 and height 3/4.
           2 × 1/3 × 1 × 3/4 = 1/2
           1 − 1/2 = 1/2

      Card 2: 2/3 of the hexagon is shaded.
        Figure: hexagon B-FA1/3 BC1/3-D DE1/3-F shade 3
        1. From the whole, take away 3 triangles, each with base 1 and height 1/3.
           3 × 1/3 × 1 × 1/3 = 1/3
           1 − 1/3 = 2/3


      """
  })
}
