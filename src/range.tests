type Value = Int where -30 <= it <= 30
type Weight = Int where 1 <= it <= 1000
type Order = Int where 2 <= it <= 4

// Returns the averages of the first few powers of some weighted values.
fn averages_of(rows: [(Int, Int)], order: Order = 4) -> List<Fraction> {
  total = rows.sum(((_, weight)) => weight)
  List.filled_by(
    order,
    k => Fraction(rows.sum(((value, weight)) => weight * value.pow(k + 1)), total),
  )
}

fn is_allowed(range: Range, averages: [Fraction]) -> Bool {
  range.allows(Moments.from_powers(averages) catch _ { return false })
}

fn between(low: Int, high: Int, is_whole: Bool = false) -> Range {
  Range { low: Fraction(low), high: Fraction(high), is_whole }
}

test "a real table's moments fit its range" (rows: List<(Value, Weight)>, order: Order) {
  values = rows.map(((value, _)) => Int(value))
  low = values.min() else return
  high = values.max() else return
  range = Range {
    low: if each(true, false) { Fraction(low) } else { none },
    high: if each(true, false) { Fraction(high) } else { none },
    is_whole: each(true, false),
  }

  expect is_allowed(range, averages_of(rows.map(((v, w)) => (Int(v), Int(w))), order))
}

test "the mean has to be inside the limits, and leave room for the spread" {
  expect not Range.non_negative().allows(Moments(Fraction(-1), Fraction(1)))
  expect not Range.non_negative().allows(Moments(Fraction(0), Fraction(1)))
  expect not Range { high: Fraction(0) }.allows(Moments(Fraction(1), Fraction(0)))
  expect not between(2, 1).allows(Moments(Fraction(each(1, 2)), Fraction(0)))
  expect between(0, 4).allows(Moments(Fraction(1), Fraction(3)))
  expect not between(0, 4).allows(Moments(Fraction(1), Fraction(301, 100)))
}

test "the skew and the tail have to fit the limits" {
  // With this mean and variance, the least skew is that of being either 0 or 4.
  expect Range.non_negative().allows(Moments(Fraction(1), Fraction(3), Fraction(6)))
  expect not Range.non_negative().allows(Moments(Fraction(1), Fraction(3), Fraction(599, 100)))
  expect not Range.non_negative()
    .allows(Moments(Fraction(1), Fraction(3), Fraction(6), Fraction(22)))
  expect between(-2, 2).allows(Moments(Fraction(0), Fraction(1), Fraction(0), Fraction(4)))
  expect not between(-2, 2)
    .allows(Moments(Fraction(0), Fraction(1), Fraction(0), Fraction(401, 100)))
}

test "a count can't keep closer to its mean than whole numbers do" {
  expect Range.count().allows(Moments(Fraction(5, 2), Fraction(1, 4)))
  expect not Range.count().allows(Moments(Fraction(5, 2), Fraction(each(0, 24), 100)))
  expect not Range { low: Fraction(1, 2), is_whole: true }.allows(Moments(Fraction(1), Fraction(1)))
}

// No whole numbers with the same first three moments have a smaller fourth than these do.
test "whole numbers around two gaps have the least fourth moment" (
  first: Value,
  second: Value,
  weights: [Weight; 4],
) {
  values = [first, first + 1, second, second + 1]
  var averages = averages_of(List.filled_by(4, i => (values[i], Int(weights[i]))))
  expect is_allowed(Range { is_whole: true }, averages)
  averages[3] = averages[3].sub(Fraction(1, 1_000_000_000))
  expect not is_allowed(Range { is_whole: true }, averages)
}

// Each of these is only found out from one of the two sides that `likely_gaps` tries.
test "too small a fourth moment is refused when nearly all the weight is on one value" {
  side = each(1, -1)
  var averages = averages_of([(0, 1), (side, 5), (3 * side, 82), (4 * side, 5)])
  expect is_allowed(Range { is_whole: true }, averages)
  averages[3] = averages[3].sub(Fraction(1, 1_000_000_000))
  expect not is_allowed(Range { is_whole: true }, averages)
}

// Four moments settle the chances of five values.
test "moments that need a negative chance are refused" {
  weighted = List.filled_by(5, value => (value, each(-1, 0, 1, 9)))
  if weighted.sum(((_, weight)) => weight) <= 0 { return }
  is_real = weighted.all(((_, weight)) => weight >= 0)
  expect is_allowed(between(0, 4, true), averages_of(weighted)) == is_real
}

// In this test, 1000 stands for an open end.
fn limit(value: Int) -> Fraction? {
  if value.abs() >= 1000 { none } else { Fraction(value) }
}

test "a product's limits are the extreme products of its factors' limits" {
  a = (each(-1000, -2, 0, 3), each(-2, 0, 5, 1000))
  b = (each(-1000, -3, 0, 2), each(-1, 0, 4, 1000))
  if a.0 > a.1 or b.0 > b.1 { return }
  corners = [a.0 * b.0, a.0 * b.1, a.1 * b.0, a.1 * b.1].sorted()
  first = Range { low: limit(a.0), high: limit(a.1) }
  second = Range { low: limit(b.0), high: limit(b.1) }
  expect first.product(second) == Range { low: limit(corners[0]), high: limit(corners[3]) }
}
