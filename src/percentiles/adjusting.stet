// Moves an estimate to the nearest float that the guarantees allow.

part of percentiles

// A real percentile has at least `chance` at or below it, and at least the rest at or above it.
fn is_allowed(point: Fraction, moments: Moments, range: Range, chance: Fraction) -> Bool {
  not tails.tightest_below(moments, range, point).at_most.is_below(chance)
    and not tails.tightest(moments, range, point).at_most.is_below(Fraction(1).sub(chance))
}

// What the guarantees allow has no gaps. It takes in the exact mean, or for a whole quantity, one
// of the whole numbers beside it. So if they allow any float, they allow one beside those, though
// it may not be the nearest.
fn nearest_allowed(fitted: F64, mean: F64, exact_mean: Fraction, allows: fn(F64) -> Bool) -> F64 {
  if allows(fitted) { return fitted }

  // The mean's float won't do for these, since it can be whole when the mean isn't.
  wholes = [exact_mean.floor(), exact_mean.ceil()].filter_map(whole => whole.to_float())
  start = (with_neighbors(mean) + wholes).first_where(x => allows(x)) else return mean
  curves.last_where(start, fitted, allows)
}

fn with_neighbors(value: F64) -> List<F64> {
  [value, value.nextafter(F64.max_value()), value.nextafter(-F64.max_value())]
}

fn exact(value: F64) -> Fraction {
  Fraction.from_float(value) else panic("an estimate is finite")
}
