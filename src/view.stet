// Draws a pie at some place and size on the page.
import markup
import ./figure { Figure }
import ./geometry { Line, Point, Polygon, reach }
import ./pie { Pie }
import ./svg { Label, Spot }

// The pie is centered in a box that's `height` tall. A hexagon is a little wider than that. Its
// dots and ticks grow with it, unless `mark_scale` holds them back.
pub data View { pie: Pie, center: Spot, height: F64, mark_scale: F64 = 1.0 }

pub data Disc { center: Spot, radius: F64 }

pub fn View.spot(self, point: Point) -> Spot {
  cosine = F64(@pie.slant) / 2.0
  sine = (1.0 - cosine * cosine).sqrt()
  across = (F64(point.x) + cosine * F64(point.y)) / sine
  @center.plus(Spot { x: across, y: -F64(point.y) }.times(@height / 2.0 / F64(reach)))
}

// Moves and shrinks the pie until it and these spots around it need no more room than it did alone.
pub fn View.making_room_for(self, spots: [Spot]) -> View {
  corners = @pie.outline().corners.map(corner => @spot(corner))
  (_, room) = bounds(corners)
  (middle, needed) = bounds(corners + spots)
  scale = min(room.x / needed.x, room.y / needed.y)
  View { ..self, center: @center.plus(@center.minus(middle).times(scale)), height: @height * scale }
}

// The middle and the size of the smallest box that holds some spots.
fn bounds(spots: [Spot]) -> (Spot, Spot) {
  var low = spots[0], high = spots[0]
  for spot in spots {
    low = Spot { x: min(low.x, spot.x), y: min(low.y, spot.y) }
    high = Spot { x: max(high.x, spot.x), y: max(high.y, spot.y) }
  }

  (low.midway_to(high), high.minus(low))
}

pub fn View.line(self, class: Str, line: Line) -> Html {
  svg.line(class, @spot(line.from), @spot(line.to))
}

pub fn View.polygon(self, class: Str, shape: Polygon) -> Html {
  svg.polygon(class, shape.corners.map(corner => @spot(corner)))
}

pub fn View.polygons(self, class: Str, shapes: [Polygon]) -> Html {
  Html.join(shapes.map(shape => @polygon(class, shape)))
}

// The rim, the cuts, a dot on each mark, and ticks on each length between two marks.
pub fn View.figure(self, figure: Figure) -> Html {
  var parts: List<Html> = [@polygon("rim", @pie.outline())]
  for cut in figure.cuts { parts.push(@line("cut", cut.line(@pie))) }
  for span in figure.spans() {
    from = @spot(span.line.from)
    parts.push(svg.circle("mark", from, @dot_radius()))
    parts.push(@ticks(from, @spot(span.line.to), span.ticks))
  }

  Html.join(parts)
}

// A disc around each dot and each tick that `figure` draws.
pub fn View.mark_discs(self, figure: Figure) -> List<Disc> {
  var discs = List<Disc>()
  for span in figure.spans() {
    from = @spot(span.line.from)
    discs.push(Disc { center: from, radius: @dot_radius() })
    for center in @tick_middles(from, @spot(span.line.to), span.ticks) {
      discs.push(Disc { center, radius: @mark_reach() })
    }
  }

  discs
}

fn View.dot_radius(self) -> F64 { 1.2 + @mark_scale * @height / 90.0 }

// How far a tick reaches on each side of the rim, which is further than a dot does.
fn View.mark_reach(self) -> F64 { 1.5 + @mark_scale * @height / 60.0 }

// Whether a label is wholly inside the rim or wholly outside it, and so hides no dot or tick.
pub fn View.is_off_rim(self, label: Label) -> Bool {
  gaps = @pie.outline().edges().map(edge => {
    from = @spot(edge.from)
    outward = from.heading(@spot(edge.to)).turned()
    (label.center.minus(from).dot(outward), label.reach(outward) + @mark_reach() + 1.0)
  })

  gaps.all(((outside, needed)) => outside < -needed)
    or gaps.any(((outside, needed)) => outside > needed)
}

fn View.tick_middles(self, from: Spot, to: Spot, count: Int) -> List<Spot> {
  List.filled_by(count, index => {
    shift = (F64(index) - F64(count - 1) / 2.0) * (1.0 + @mark_scale * @height / 80.0)
    from.midway_to(to).plus(from.heading(to).times(shift))
  })
}

fn View.ticks(self, from: Spot, to: Spot, count: Int) -> Html {
  half_tick = from.heading(to).turned().times(@mark_reach())
  Html.join(@tick_middles(from, to, count).map(middle => {
    svg.line("tick", middle.minus(half_tick), middle.plus(half_tick))
  }))
}

test "both pies are drawn regular, with a level bottom side" {
  view = View { pie: each(Pie.all), center: Spot { x: 0.0, y: 0.0 }, height: 100.0 }
  sides = view.pie.outline().edges().map(edge => view.spot(edge.to).minus(view.spot(edge.from)))
  expect sides[0].y == 0.0 and view.spot(view.pie.point_at(0)).y == 50.0
  expect sides.all(side => (side.dot(side) - sides[0].dot(sides[0])).abs() < 1e-6)
}
