// The map of a figure, which shows the letters and numbers that its line is written in.
import markup
import ./notation
import ./numbering
import ./regions { SlicedPie }
import ./svg { Spot, page_width }
import ./view { View }

const largest_number = 26.0

// A number that would be smaller than this may be tilted to run along its region.
const small_number = 14.0

// How far a number keeps from the middle of a line.
const margin = 1.25

pub fn draw(sliced: SlicedPie, footer: Str) -> Text {
  pie = sliced.figure.pie
  title = "Map of the {pie.name}"
  middle = page_width / 2.0
  view = View { pie, center: Spot { x: middle, y: 525.0 }, height: 540.0 }
  var picture: List<Html> = [view.figure(sliced.figure)]
  for index, corner in pie.outline().corners {
    spot = view.spot(corner)
    beside = svg.baseline(spot.plus(view.center.heading(spot).times(22.0)), 24.0)
    picture.push(svg.text("corner bold", beside, 24.0, notation.corner_name(pie, index)))
  }

  for position, index in numbering.order(sliced) {
    corners = sliced.regions[index].corners.map(corner => view.spot(corner))
    picture.push(number_in(corners, "{position + 1}"))
  }

  svg.card(title, footer, [
    svg.text("bold", Spot { x: middle, y: 135.0 }, 48.0, title),
    svg.group("small", picture),
  ])
}

// Where a number is centered, and its font size.
data Fit { center: Spot, size: F64 }

fn number_in(corners: [Spot], digits: Str) -> Html {
  level = best_fit(corners, digits, Spot { x: 1.0, y: 0.0 })
  if level.size >= small_number { return level.draw(digits) }
  along = lengthwise(corners)
  tilted = best_fit(corners, digits, along)
  if tilted.size <= level.size { return level.draw(digits) }
  svg.tilted(tilted.center, along, tilted.draw(digits))
}

fn Fit.draw(self, digits: Str) -> Html {
  svg.text("region", svg.baseline(@center, @size), @size, digits)
}

fn edges_of(corners: [Spot]) -> List<(Spot, Spot)> {
  List.filled_by(corners.size, index => (corners[index], corners[(index + 1) % corners.size]))
}

// The heading of the longest edge, in the direction that doesn't turn writing upside down.
fn lengthwise(corners: [Spot]) -> Spot {
  (from, to) = edges_of(corners).max_by(((a, b)) => a.distance(b)) else panic("a region has edges")
  if from.x <= to.x { from.heading(to) } else { to.heading(from) }
}

// A thin region has more room at its wide end, so this looks outward from the middle, toward each
// corner and each edge. Of spots that are as good, the one nearest the middle wins.
fn best_fit(corners: [Spot], digits: Str, along: Spot) -> Fit {
  edges = edges_of(corners)
  middle = Spot { x: corners.sum(corner => corner.x), y: corners.sum(corner => corner.y) }.times(
    1.0 / F64(corners.size)
  )
  targets = corners + edges.map(((from, to)) => from.midway_to(to))
  var fits = List<Fit>()
  for step in 0..20 {
    for target in targets {
      center = middle.plus(target.minus(middle).times(F64(step) / 20.0))
      fits.push(Fit { center, size: size_at(center, edges, digits, along) })
    }
  }

  fits.max_by(fit => fit.size) else panic("a region has corners")
}

// The largest font size at which the digits keep clear of every edge.
fn size_at(center: Spot, edges: [(Spot, Spot)], digits: Str, along: Spot) -> F64 {
  var size = largest_number
  for (from, to) in edges {
    outward = from.heading(to).turned()
    reach =
      0.28 * F64(digits.size) * along.dot(outward).abs() + 0.36 * along.turned().dot(outward).abs()
    size = min(size, (from.minus(center).dot(outward) - margin) / reach)
  }

  size
}
