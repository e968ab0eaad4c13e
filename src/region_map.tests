import ./samples

test "a map has the cuts, dots, ticks, letters and numbers, and no shading or shares" {
  drawn = draw(samples.pink_triangle(), "Map 1")
  expect drawn.count("class=\"cut\"") == 2 and drawn.count("class=\"mark\"") == 5
  expect drawn.count("class=\"tick\"") == 7 and drawn.count("class=\"shaded\"") == 0
  written = drawn.lines().filter(line => line.starts_with("<text"))
  expect written.map(line => line.trim_suffix("</text>").cut('>').1 else panic("no tag"))
    == ["Map of the square", "A", "B", "C", "D", "1", "2", "3", "4", "Map 1"]
}

test "a number with room to spare is level, in the middle of its region" {
  drawn = draw(samples.tilted_square(), "Map 1")
  expect drawn.contains("x=\"370\" y=\"552.92\" font-size=\"22\">5<")
  expect not drawn.contains("rotate")
}

test "a number is tilted to fit a thin, slanting region" {
  sliver: List<Spot> = [
    Spot { x: 0.0, y: 0.0 },
    Spot { x: 190.0, y: 212.0 },
    Spot { x: 212.0, y: 212.0 },
  ]
  expect Room { corners: sliver, marks: [] }.draw("12").text().contains("rotate(45 ")
}

test "a number moves off a dot that's where it would go" {
  corners: List<Spot> = [
    Spot { x: 0.0, y: 0.0 },
    Spot { x: 0.0, y: 30.0 },
    Spot { x: 200.0, y: 30.0 },
    Spot { x: 200.0, y: 0.0 },
  ]
  dot = Disc { center: Spot { x: 100.0, y: 28.0 }, radius: 7.0 }
  fit = Room { corners, marks: [dot] }.best_fit("8", Spot { x: 1.0, y: 0.0 })
  expect fit.size == largest_number and fit.center.distance(dot.center) > 7.0 + 0.36 * fit.size
}
