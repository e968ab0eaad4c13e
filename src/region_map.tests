import ./samples

test "a map has the cuts, dots, ticks, letters and numbers, and no shading or shares" {
  drawn = draw(samples.pink_triangle(), "Map 1")
  expect drawn.count("class=\"cut\"") == 2 and drawn.count("class=\"mark\"") == 5
  expect drawn.count("class=\"tick\"") == 7 and drawn.count("class=\"shaded\"") == 0
  written = drawn.lines().filter(line => line.starts_with("<text"))
  expect written.map(line => line.trim_suffix("</text>").cut('>').1 else panic("no tag"))
    == ["Map of the square", "A", "B", "C", "D", "1", "2", "3", "4", "Map 1"]
}

test "a number with room to spare is level, in the middle of its region" {
  drawn = draw(samples.tilted_square(), "Map 1")
  expect drawn.contains("x=\"370\" y=\"534.36\" font-size=\"26\">5<")
  expect not drawn.contains("rotate")
}

test "a number is tilted to fit a thin, slanting region" {
  sliver: List<Spot> = [
    Spot { x: 0.0, y: 0.0 },
    Spot { x: 190.0, y: 212.0 },
    Spot { x: 212.0, y: 212.0 },
  ]
  expect number_in(sliver, "12").text().contains("rotate(45 ")
}
