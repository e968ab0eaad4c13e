// What an explanation is: one of the two ways to show a share. `explainer` finds one, and `checker`
// checks it.
import ./geometry { Polygon }
import ./plans { Plan }
import ./regions { RegionSet, SlicedPie }

// The back of a card has room for this many pictures.
pub const longest = 6

pub type Explanation = by_triangles(List<Polygon>) | by_pieces(Plan)

pub fn Explanation.step_count(self) -> Int {
  match self {
    :by_triangles(_) => 2  // Divide, and then count.
    :by_pieces(plan) => plan.step_count()
  }
}

pub fn shaded_triangles(
  triangles: [Polygon],
  sliced: SlicedPie,
  shaded: RegionSet,
) -> List<Polygon> {
  shapes = sliced.shapes(shaded)
  triangles.filter(triangle => shapes.any(shape => shape.covers(triangle)))
}
