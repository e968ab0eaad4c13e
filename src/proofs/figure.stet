// Why the marks go evenly round the rim, and why their ticks tell equal lengths from others.
part of figure

// A step from one mark to the next passes no other mark, and no corner.
proof fn steps_evenly(mark: Int, spacing: Int) {
  require mark >= 0, 0 < spacing <= 12, 12 % spacing == 0, mark % spacing == 0
  claim spacing <= 12 - mark % 12 and (mark + spacing) % spacing == 0
  claim every place in mark + 1..mark + spacing { place / 12 == mark / 12 and place % spacing != 0 }
}

proof fn ticks_tell_spacings(figure: Figure, a: Int, b: Int) {
  require 0 <= a < figure.pie.sides, 0 <= b < figure.pie.sides
  claim figure.ticks(a) >= 1
  claim (figure.ticks(a) == figure.ticks(b)) == (figure.spacing(a) == figure.spacing(b))
}

// Whether a span has the length and the ticks that belong to a side.
spec fn Figure.is_span_of(self, side: Int, span: Span) -> Bool {
  opaque
  0 <= side < @pie.sides
    and span.ticks == @ticks(side)
    and 144 * @pie.squared_length(span.line)
      == @spacing(side) * @spacing(side) * @pie.squared_length(@pie.outline().edge(0))
}

proof fn ticks_tell_lengths(figure: Figure, a_side: Int, a: Span, b_side: Int, b: Span) {
  require figure.is_span_of(a_side, a), figure.is_span_of(b_side, b)
  claim figure.are_ticked_fairly(a, b)

  spec pie = figure.pie
  spec unit = pie.squared_length(pie.outline().edge(0))
  prove unit > 0
  ticks_tell_spacings(figure, a_side, b_side)
}
