// Runs large models through the package, and checks their exact answers.

import moments { Fraction, Outcome, Quantity }
import /tests/samples { coin, either, fair, job_size, power }

const size = 100_000

data WrongAnswer { model: Text }

data TooSlow { model: Text, terms: Int, limit: Duration }

fn check(model: Str, is_right: fn() -> Bool fails moments.Problem | TooSlow) {
  start = Clock.monotonic()
  if not is_right() { fail WrongAnswer { model } }
  Console.print("{model}: {Clock.monotonic() - start}")
}

fn long_sum() -> Bool {
  var total = Quantity.constant(Fraction(0))
  for i in 0..size { total = total.add(coin("coin {i}")) }

  total.variance() == Fraction(size, 4) and total.breakdown().inputs.size == size
}

// The ways to join a new term to a running total.
type Join = total_plus | plus_total | total_minus | minus_total

fn joined(join: Join, take total: Quantity, take term: Quantity) -> Quantity {
  match join {
    :total_plus => total.add(term)
    :plus_total => term.add(total)
    :total_minus => total.sub(term)
    :minus_total => term.sub(total)
  }
}

// Makes the long sum by these joins in turn, and gives up if that takes longer than the limit.
fn joined_by(joins: [Join], limit: Duration) -> Bool {
  start = Clock.monotonic()
  var total = Quantity.constant(Fraction(0))
  for i in 0..size {
    if Clock.monotonic() - start > limit { fail TooSlow { model: "{joins}", terms: i, limit } }
    total = joined(joins[i % joins.size], total, coin("coin {i}"))
  }

  total.variance() == Fraction(size, 4) and total.breakdown().inputs.size == size
}

// Names each term and each subtotal, so the total has one line and ever more sources behind it.
fn named_subtotals(limit: Duration) -> Bool {
  start = Clock.monotonic()
  var total = Quantity.constant(Fraction(0))
  for i in 0..size {
    if Clock.monotonic() - start > limit { fail TooSlow { model: "subtotals", terms: i, limit } }
    term = coin("coin {i}").named("team {i}")
    sum = if i % 2 == 0 { total.add(term) } else { term.add(total) }
    total = sum.named("subtotal {i}")
  }

  [line] = total.breakdown().inputs else return false
  line.variance == Fraction(size, 4) and total.depends_on("coin 0")
}

fn teams_in_a_list(limit: Duration) -> Bool {
  start = Clock.monotonic()
  var teams = List.filled(2, Quantity.constant(Fraction(0)))
  for i in 0..size {
    if Clock.monotonic() - start > limit { fail TooSlow { model: "teams", terms: i, limit } }

    // allow(repeated-copy): This is how a user would write it, so the copy has to be cheap.
    teams[i % 2] = teams[i % 2].add(job_size("job {i}"))
  }

  total = teams[0].named("north").add(teams[1].named("south"))
  total.mean() == Fraction(2_000_000)
    and total.variance() == Fraction(30_000_000)
    and total.breakdown().inputs.map(line => "{line.source} {line.variance}")
      == ["north 15000000", "south 15000000"]
}

// Makes the long sum while the old total is still in a map, so that it can't be moved. Wherever a
// caller keeps a total, that's the most that it can cost.
fn copied_totals(is_named: Bool, limit: Duration) -> Bool {
  start = Clock.monotonic()
  var totals = Map<Text, Quantity>()
  for i in 0..size {
    if Clock.monotonic() - start > limit { fail TooSlow { model: "copies", terms: i, limit } }
    total = copy totals.get("total") else Quantity.constant(Fraction(0))
    sum = joined(Join.all[i % Join.all.size], total, coin("coin {i}"))
    totals["total"] = if is_named { sum.named("subtotal {i}") } else { sum }
  }

  total = totals.get("total") else return false
  total.variance() == Fraction(size, 4)
    and total.breakdown().inputs.size == (if is_named { 1 } else { size })
    and List.filled_by(size, i => "coin {i}").all(name => total.depends_on(name))
}

fn long_table() -> Bool {
  rows = List.filled_by(size, i => Outcome { value: Fraction(i), chance: Fraction(1, size) })
  Quantity.from_outcomes("die", rows).variance() == Fraction(size * size - 1, 12)
}

// Thirty years of monthly growth, whose exact moments have thousands of digits.
fn long_product() -> Bool {
  var total = Quantity.constant(Fraction(1)), square = Fraction(1)
  for i in 0..360 {
    total = total.mul(fair("month {i}", Fraction(99, 100), Fraction(101, 100)))
    square = square.mul(Fraction(10_001, 10_000))
  }

  total.variance() == square.sub(Fraction(1))
    and total.breakdown().inputs.size == 360
    and 0.95 < total.approximate_percentile(Fraction(1, 2)).value < 1.0
}

// Returns ratio + ratio² and so on, for this many terms.
fn series(ratio: Fraction, terms: Size) -> Fraction {
  power(ratio, terms + 1).sub(ratio).div(ratio.sub(Fraction(1)))
}

// Two years of daily takings that earn interest, so every day's line changes every day.
fn daily_takings(limit: Duration) -> Bool {
  (days, rate) = (730, Fraction(10_001, 10_000))
  start = Clock.monotonic()
  var total = Quantity.constant(Fraction(0))
  for i in 0..days {
    if Clock.monotonic() - start > limit { fail TooSlow { model: "takings", terms: i, limit } }
    total = total.add(fair("day {i}", Fraction(100), Fraction(200))).scaled(rate)
  }

  split = total.breakdown()
  total.mean() == series(rate, days).times(150)
    and total.variance() == series(rate.squared(), days).times(2500)
    and split.inputs[0].variance == power(rate.squared(), days).times(2500)
    and split.inputs[days - 1].variance.to_fixed(4) == "2500.5000"
    and split.joint_variance.is_zero()
}

// This is 0 once in 100,000 times, and otherwise 1.
fn works(name: Str) -> Quantity {
  Quantity.from_outcomes(name, [
    Outcome { value: Fraction(0), chance: Fraction(1, 100_000) },
    Outcome { value: Fraction(1), chance: Fraction(99_999, 100_000) },
  ])
}

fn all_parts_work(limit: Duration) -> Bool {
  parts = 500
  start = Clock.monotonic()
  var total = Quantity.constant(Fraction(1))
  for i in 0..parts {
    if Clock.monotonic() - start > limit { fail TooSlow { model: "parts", terms: i, limit } }
    total = total.mul(works("part {i}"))
  }

  (mean, lines) = (power(Fraction(99_999, 100_000), parts), total.breakdown().inputs)
  total.mean() == mean
    and total.variance() == mean.sub(mean.squared())
    and lines.size == parts
    and lines.all(line => line.variance.times(99_999) == mean.squared())
}

// The ways to shrink a running total, each of which changes all of its lines.
type Shrink = scaled | total_times | times_total | thinned | repeated | mixed

// Adds a coin and then shrinks the total by one part in 100,000 on average, over and over.
fn shrunk_by(shrink: Shrink, limit: Duration) -> Bool {
  (steps, kept) = (400, Fraction(99_999, 100_000))
  start = Clock.monotonic()
  var total = Quantity.constant(Fraction(0))
  for i in 0..steps {
    if Clock.monotonic() - start > limit { fail TooSlow { model: "{shrink}", terms: i, limit } }
    sum = total.add(fair("coin {i}", Fraction(0), Fraction(2)))
    total = match shrink {
      :scaled => sum.scaled(kept)
      :total_times => sum.mul(works("step {i}"))
      :times_total => works("step {i}").mul(sum)
      :thinned => Quantity.random_sum(sum, works("step {i}"))
      :repeated => Quantity.random_sum(works("step {i}"), sum)
      :mixed => either("step {i}", sum, Quantity.constant(Fraction(0)), kept)
    }
  }

  lines = total.breakdown().inputs
  total.mean() == series(kept, steps)
    and lines.count(line => line.source.starts_with("coin")) == steps
}

// Each term has a new denominator, so the sum's keeps growing.
fn unlike_fractions() -> Bool {
  var total = Quantity.constant(Fraction(0))
  for i in 1..=2000 {
    total = total.add(fair("coin {i}", Fraction(-1, i), Fraction(1, i)))
  }

  total.variance().to_fixed(4) == "1.6444" and total.breakdown().inputs[0].source == "coin 1"
}

// Plans README.md's day, and checks that one step less isn't guaranteed.
fn tiny_risk() -> Bool {
  risk = Fraction(1, 1_000_000_000_000_000).squared()
  (step, limit) = (Fraction(1, 1_000_000_000), 500ms)
  day = samples.day()
  start = Clock.monotonic()
  capacity = day.safe_capacity(risk, step)
  floor = day.safe_floor(risk, step)
  overtime = day.average_overtime(capacity.value, step)
  if Clock.monotonic() - start > limit { fail TooSlow { model: "a tiny risk", terms: 1, limit } }
  not risk.is_below(capacity.guarantee.at_most)
    and risk.is_below(day.chance_more_than(capacity.value.sub(step)).at_most)
    and floor.value.is_zero()
    and overtime.at_most == step
}

fn main() {
  start = Clock.monotonic()
  check("a long sum", long_sum)
  sum_time = Clock.monotonic() - start

  // Time that grew with the square of the size would be hundreds of times that sum's.
  limit = sum_time * 20
  for join in Join.all { check("a sum by {join}", () => joined_by([join], limit)) }
  check("a sum by every join", () => joined_by(Join.all, limit))
  check("named subtotals", () => named_subtotals(limit))
  check("teams in a list", () => teams_in_a_list(limit))
  check("copied totals", () => copied_totals(is_named: false, limit: limit))
  check("copied named totals", () => copied_totals(is_named: true, limit: limit))

  // These have fractions with thousands of digits, and take up to three times as long as that sum.
  for shrink in Shrink.all {
    check("a total that's {shrink}", () => shrunk_by(shrink, sum_time * 8))
  }

  check("daily takings", () => daily_takings(sum_time * 8))
  check("parts that all work", () => all_parts_work(sum_time * 8))

  check("a long table", long_table)
  check("a long product", long_product)
  check("unlike fractions", unlike_fractions)
  check("a tiny risk", tiny_risk)
}
