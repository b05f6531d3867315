// Why a cycle's small errors stay small.
part of cycles

// The drift cancels, which leaves a weighted sum of the four readings' errors.
proof fn errors_add_up(trend: Trend, a1: Point, b1: Point, b2: Point, a2: Point, weighted: Int) {
  spec middle = b1.second + b2.second
  spec before = middle - 2 * a1.second
  spec after = 2 * a2.second - middle
  spec span = a2.second - a1.second

  require a1.second < b1.second < b2.second < a2.second
  require weighted == after * a1.value + before * a2.value - span * (b1.value + b2.value)
  require trend.fits(trend.a, a1.second, a1.value), trend.fits(trend.b, b1.second, b1.value)
  require trend.fits(trend.b, b2.second, b2.value), trend.fits(trend.a, a2.second, a2.value)

  claim trend.allows(weighted, 2 * span)

  first = trend.error(trend.a, a1.second, a1.value)
  last = trend.error(trend.a, a2.second, a2.value)
  inner = trend.error(trend.b, b1.second, b1.value) + trend.error(trend.b, b2.second, b2.value)
  prove 60 * (weighted - 2 * span * (trend.a - trend.b))
    == after * first + before * last - span * inner
}
