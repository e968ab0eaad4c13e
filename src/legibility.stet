// What would make a figure hard to read, whether it's dealt or written.
import ./figure { Figure }
import ./geometry { Polygon }
import ./pie { Pie, places_per_side }

const max_parts_per_side = 4

// The first side that would need too many equal parts.
pub fn crowded_side(figure: Figure) -> Int? {
  for side in 0..figure.pie.sides {
    if figure.spacing(side) * max_parts_per_side < places_per_side { return side }
  }

  none
}

// A speck or a very short edge would look like cuts that meet at one point, and mislead the reader.
pub fn is_speck(pie: Pie, region: Polygon) -> Bool { region.area() < pie.area() / 150 }

pub fn has_short_edge(pie: Pie, region: Polygon) -> Bool {
  squared_side = pie.squared_length(pie.outline().edge(0))
  region.edges().any(edge => pie.squared_length(edge) < squared_side / 100)
}

test "the limits divide exactly" {
  pie = each(Pie.all)
  expect pie.area() % 150 == 0 and pie.squared_length(pie.outline().edge(0)) % 100 == 0
}
