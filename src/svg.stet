// The SVG that both sides of a card are made of. Floats appear only from here on, for drawing.
import markup

// An A5 page, in fifths of a millimeter.
pub const page_width = 740.0
pub const page_height = 1050.0

// A position on the page, or a move across it. y runs down.
pub data Spot { x: F64, y: F64 }

pub fn Spot.plus(self, other: Spot) -> Spot { Spot { x: @x + other.x, y: @y + other.y } }
pub fn Spot.minus(self, other: Spot) -> Spot { Spot { x: @x - other.x, y: @y - other.y } }
pub fn Spot.times(self, factor: F64) -> Spot { Spot { x: @x * factor, y: @y * factor } }
pub fn Spot.dot(self, other: Spot) -> F64 { @x * other.x + @y * other.y }
pub fn Spot.distance(self, other: Spot) -> F64 { (@x - other.x).hypot(@y - other.y) }
pub fn Spot.midway_to(self, other: Spot) -> Spot { @plus(other).times(0.5) }

// The move of length 1 that heads for another spot.
pub fn Spot.heading(self, to: Spot) -> Spot { to.minus(self).times(1.0 / @distance(to)) }

// A quarter turn clockwise. That takes the heading of a pie's side to the way out of the pie.
pub fn Spot.turned(self) -> Spot { Spot { x: -@y, y: @x } }

const style: Html = embed "style.svg"

// The stripes on a piece that's taken away, which show in black and white too.
pub const hatching: Html = """
  <pattern id="hatching" width="7" height="7" patternUnits="userSpaceOnUse" patternTransform="rotate(35)">
  <rect width="7" height="7" fill="white"/><rect width="1.8" height="7" fill="#e58a8a"/>
  </pattern>

  """

fn number(value: F64) -> Text { value.to_fixed(2).without_trailing_zeros() }

// Each `class` below is a name in style.svg.
pub fn line(class: Str, from: Spot, to: Spot) -> Html {
  start: Text = "{number(from.x)},{number(from.y)}"
  "<polyline class=\"{class}\" points=\"{start} {number(to.x)},{number(to.y)}\"/>\n"
}

pub fn polygon(class: Str, corners: [Spot]) -> Html {
  points = corners.map(corner => "{number(corner.x)},{number(corner.y)}").join(" ")
  "<polygon class=\"{class}\" points=\"{points}\"/>\n"
}

pub fn circle(class: Str, center: Spot, radius: F64) -> Html {
  "<circle class=\"{class}\" cx=\"{number(center.x)}\" cy=\"{number(center.y)}\" r=\"{number(radius)}\"/>\n"
}

// The text is centered on `at`, which is on its baseline.
pub fn text(class: Str, at: Spot, size: F64, words: Str) -> Html {
  "<text class=\"{class}\" x=\"{number(at.x)}\" y=\"{number(at.y)}\" font-size=\"{number(size)}\">{words}</text>\n"
}

// Where a line of digits has its baseline, if it's to be centered on a spot.
pub fn baseline(center: Spot, size: F64) -> Spot { Spot { x: center.x, y: center.y + 0.36 * size } }

// A few digits on a patch that hides whatever is behind them.
pub data Label { center: Spot, size: F64, digits: Text }

// The patch is a thick, level line with round ends.
fn Label.half_line(self) -> Spot { Spot { x: 0.25 * @size * F64(@digits.size), y: 0.0 } }
fn Label.thickness(self) -> F64 { 1.15 * @size }

// How far the patch goes from its center in some heading.
pub fn Label.reach(self, heading: Spot) -> F64 {
  @half_line().dot(heading).abs() + @thickness() / 2.0
}

pub fn Label.draw(self, class: Str) -> Html {
  stroke = line("patch", @center.minus(@half_line()), @center.plus(@half_line()))
  patch: Html = "<g stroke-width=\"{number(@thickness())}\">{stroke}</g>\n"
  group(class, [patch, text("bold", baseline(@center, @size), @size, @digits)])
}

pub fn group(class: Str, parts: [Html]) -> Html { "<g class=\"{class}\">\n{parts}</g>\n" }

// Turns something about a spot, so that what was level runs along a heading.
pub fn tilted(center: Spot, along: Spot, drawn: Html) -> Html {
  degrees = number(along.y.atan2(along.x).to_degrees())
  "<g transform=\"rotate({degrees} {number(center.x)} {number(center.y)})\">{drawn}</g>\n"
}

// A whole file: a framed card, with a line at its foot that pairs the front with the back.
pub fn card(title: Str, footer: Str, parts: [Html]) -> Text {
  foot = text("quiet", Spot { x: page_width / 2.0, y: page_height - 34.0 }, 14.0, footer)
  page: Html = """
    <svg xmlns="http://www.w3.org/2000/svg" width="148mm" height="210mm" viewBox="0 0 740 1050">
    <title>{title}</title>
    {style}<rect width="740" height="1050" fill="white"/>
    <rect class="frame" x="18" y="18" width="704" height="1014" rx="22"/>
    {parts}{foot}</svg>

    """
  page.xml()
}

expect line("cut", Spot { x: 1.0, y: 2.5 }, Spot { x: 1.0 / 3.0, y: 40.0 }).text()
  == "<polyline class=\"cut\" points=\"1,2.5 0.33,40\"/>\n"
