// The entries that several tests expect in a key, each with the blank line that follows it. A card
// has its figure's line only if one is given, as with --lines.

fn card(number: Int, share: Str, line: Str?, steps: Str) -> Text {
  figure = if line is some(written) { "  Figure: {written}\n" } else { "" }
  "Card {number}: {share} is shaded.\n{figure}{steps}\n\n"
}

pub fn counted_fifth(number: Int, line: Str? = none) -> Text {
  card(number, "1/5 of the square", line, """
      1. Divide the square into 20 identical triangles.
      2. Count them: 4 of the 20 are shaded.
         4/20 = 1/5
    """)
}

pub fn bow_tie_quarter(number: Int, line: Str? = none) -> Text {
  card(number, "1/4 of the hexagon", line, """
      1. These two triangles are similar. Their bases are 3 to 1, so their heights are too.
         height = 3/4
      2. Start with a triangle with base 1 and height 3/4.
         1/3 × 1 × 3/4 = 1/4
    """)
}

pub fn marked_eighth(number: Int, line: Str? = none) -> Text {
  card(number, "1/8 of the square", line, """
      1. Start with a triangle with base 1 and height 1/4.
         1/2 × 1 × 1/4 = 1/8
    """)
}

pub fn half_by_four_triangles(number: Int, line: Str? = none) -> Text {
  card(number, "1/2 of the square", line, """
      1. These two triangles are similar. Their bases are 1 to 1, so their heights are too.
         height = 1/2
      2. From the whole, take away 4 triangles, each with base 1/2 and height 1/2.
         4 × 1/2 × 1/2 × 1/2 = 1/2
         1 − 1/2 = 1/2
    """)
}

// The map of `square A-BC1/2`.
pub fn two_region_map(number: Int) -> Text {
  """
    Map {number}: the square has 2 regions.
      Region 1: 3/4, 1 step
      Region 2: 1/4, 1 step


    """
}

// The first two cards that seed 2027 deals.
pub fn dealt_by_2027(first: Int) -> Text { counted_fifth(first) + bow_tie_quarter(first + 1) }

pub fn dealt_by_2027_with_lines(first: Int) -> Text {
  counted_fifth(first, "square A-BC1/2 AB1/2-D B-CD1/2 C-DA1/2 shade 1 3 7 9")
    + bow_tie_quarter(first + 1, "hexagon AB2/3-D B-E shade 1")
}
