// The map of a figure, which shows the letters and numbers that its line is written in.
import markup
import ./notation
import ./numbering
import ./regions { SlicedPie }
import ./svg { Spot, page_width }
import ./view { Disc, View }

const largest_number = 22.0

// A number that would be smaller than this may be tilted to run along its region.
const small_number = 14.0

// How far a number keeps from a dot, a tick or the middle of a line.
const margin = 1.25

pub fn draw(sliced: SlicedPie, footer: Str) -> Text {
  pie = sliced.figure.pie
  title = "Map of the {pie.name}"
  middle = page_width / 2.0

  // Small marks leave room for the numbers along the rim.
  view = View { pie, center: Spot { x: middle, y: 545.0 }, height: 540.0, mark_scale: 0.4 }
  var picture: List<Html> = [view.figure(sliced.figure)]
  for index, corner in pie.outline().corners {
    spot = view.spot(corner)
    beside = svg.baseline(spot.plus(view.center.heading(spot).times(20.0)), 24.0)
    picture.push(svg.text("corner bold", beside, 24.0, notation.corner_name(pie, index)))
  }

  marks = view.mark_discs(sliced.figure)
  for position, index in numbering.order(sliced) {
    corners = sliced.regions[index].corners.map(corner => view.spot(corner))
    picture.push(Room { corners, marks }.draw("{position + 1}"))
  }

  svg.card(title, footer, [
    svg.text("bold", Spot { x: middle, y: 135.0 }, 48.0, title),
    svg.group("small", picture),
  ])
}

// A region on the page, and the marks that its number mustn't touch.
data Room { corners: List<Spot>, marks: [Disc] }

// Where a number is centered, and its font size.
data Fit { center: Spot, size: F64 }

fn Room.draw(self, digits: Str) -> Html {
  level = @best_fit(digits, Spot { x: 1.0, y: 0.0 })
  if level.size >= small_number { return level.draw(digits) }
  tilted = @best_fit(digits, @lengthwise())
  if tilted.size <= level.size { return level.draw(digits) }
  svg.tilted(tilted.center, @lengthwise(), tilted.draw(digits))
}

fn Fit.draw(self, digits: Str) -> Html {
  svg.text("region", svg.baseline(@center, @size), @size, digits)
}

fn Room.edges(self) -> List<(Spot, Spot)> {
  List.filled_by(@corners.size, index => (@corners[index], @corners[(index + 1) % @corners.size]))
}

// The heading of the longest edge, in the direction that doesn't turn writing upside down.
fn Room.lengthwise(self) -> Spot {
  (from, to) = @edges().max_by(((a, b)) => a.distance(b)) else panic("a region has edges")
  if from.x <= to.x { from.heading(to) } else { to.heading(from) }
}

// A thin region has more room at its wide end, so this looks outward from the middle, toward each
// corner and each edge. Of spots that are as good, the one nearest the middle wins.
fn Room.best_fit(self, digits: Str, along: Spot) -> Fit {
  total = Spot { x: @corners.sum(corner => corner.x), y: @corners.sum(corner => corner.y) }
  middle = total.times(1.0 / F64(@corners.size))
  targets = @corners + @edges().map(((from, to)) => from.midway_to(to))
  var best = Fit { center: middle, size: @size_at(middle, digits, along) }
  for step in 1..20 {
    if best.size == largest_number { break }
    for target in targets {
      center = middle.plus(target.minus(middle).times(F64(step) / 20.0))
      size = @size_at(center, digits, along)
      if size > best.size { best = Fit { center, size } }
    }
  }

  best
}

// The largest font size at which the digits keep clear of every edge and mark.
fn Room.size_at(self, center: Spot, digits: Str, along: Spot) -> F64 {
  var size = largest_number
  for (from, to) in @edges() {
    outward = from.heading(to).turned()
    gap = from.minus(center).dot(outward)
    size = min(size, (gap - margin) / reach(digits, along, outward))
  }

  for mark in @marks {
    gap = center.distance(mark.center) - mark.radius
    size = min(size, (gap - margin) / reach(digits, along, center.heading(mark.center)))
  }

  size
}

// How far digits that run `along` go from their center in some heading, in font sizes.
fn reach(digits: Str, along: Spot, heading: Spot) -> F64 {
  0.28 * F64(digits.size) * along.dot(heading).abs() + 0.36 * along.turned().dot(heading).abs()
}
