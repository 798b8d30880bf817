// Lemmas about sums.

// If each term is a weighted sum of three others, then so is the total.
pub proof fn sums_blend(
  count: Int,
  blend: fn(Int) -> Int,
  a: Int,
  f: fn(Int) -> Int,
  b: Int,
  g: fn(Int) -> Int,
  c: Int,
  h: fn(Int) -> Int,
) {
  require every at in 0..count { blend(at) == a * f(at) + b * g(at) + c * h(at) }
  claim range_list(0, count).sum(blend)
    == a * range_list(0, count).sum(f)
      + b * range_list(0, count).sum(g)
      + c * range_list(0, count).sum(h)

  if count > 0 { sums_blend(count - 1, blend, a, f, b, g, c, h) }
}
