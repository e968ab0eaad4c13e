// Why the regions can be sorted by their middles.
part of numbering

spec fn precedes(a: Middle, b: Middle) -> Bool {
  opaque
  a.y * b.count > b.y * a.count
    or (a.y * b.count == b.y * a.count and a.x * b.count < b.x * a.count)
}

spec fn are_orderly(a: Middle, b: Middle, c: Middle) -> Bool {
  not (precedes(a, b) and precedes(b, a))
    and (not precedes(a, c) or precedes(a, b) or precedes(b, c))
}

// Multiplying out keeps the order of fractions, so sorting by it makes sense.
proof fn middles_are_orderly(a: Middle, b: Middle, c: Middle) { claim are_orderly(a, b, c) }
