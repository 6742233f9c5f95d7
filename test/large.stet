// Runs large models through the package, and checks their exact answers and their times. Each model
// is a function that returns whether its answers are right.

import moments { Fraction, Outcome, Problem, Quantity }
import ./timing { Timer, TooSlow }
import /tests/samples { coin, either, fair, job_size, power }

const size = 100_000

// How long a model may take.
type Allowance = like_one_sum | long_fractions | at_once | untimed

// Most limits are measured in the time of one long sum, so that they suit any machine.
type Suite { sum_time: Duration }

fn Suite.limit(self, allowance: Allowance) -> Duration {
  match allowance {
    // Time that grew with the square of the size would be hundreds of times the sum's.
    :like_one_sum => @sum_time * 20
    // Fractions with thousands of digits take up to three times as long as the sum.
    :long_fractions => @sum_time * 8
    :at_once => 500ms
    :untimed => forever
  }
}

fn Suite.check(
  self,
  model: Str,
  allowance: Allowance,
  is_right: fn(Timer) -> Bool fails Problem | TooSlow,
) {
  _ = timing.run(model, @limit(allowance), is_right)
}

fn main() {
  sum_time = timing.run("a long sum", forever, timer => joined_by([:total_plus], timer))
  suite = Suite { sum_time }

  for join in Join.all {
    suite.check("a sum by {join}", :like_one_sum, timer => joined_by([join], timer))
  }

  suite.check("a sum by every join", :like_one_sum, timer => joined_by(Join.all, timer))
  suite.check("named subtotals", :like_one_sum, named_subtotals)
  suite.check("teams in a list", :like_one_sum, teams_in_a_list)
  suite.check("copied totals", :like_one_sum, timer => copied_totals(timer, is_named: false))
  suite.check("copied named totals", :like_one_sum, timer => copied_totals(timer, is_named: true))

  for shrink in Shrink.all {
    suite.check("a total that's {shrink}", :long_fractions, timer => shrunk_by(shrink, timer))
  }

  suite.check("daily takings", :long_fractions, daily_takings)
  suite.check("parts that all work", :long_fractions, all_parts_work)

  suite.check("a long table", :untimed, _ => long_table())
  suite.check("a long product", :untimed, _ => long_product())
  suite.check("unlike fractions", :untimed, _ => unlike_fractions())
  suite.check("a tiny risk", :at_once, _ => tiny_risk())
}

// The ways to join a new term to a running total.
type Join = total_plus | plus_total | total_minus | minus_total

fn joined(join: Join, take total: Quantity, take term: Quantity) -> Quantity {
  match join {
    :total_plus => total.add(term)
    :plus_total => term.add(total)
    :total_minus => total.sub(term)
    :minus_total => term.sub(total)
  }
}

// Adds up coins, by these joins in turn.
fn joined_by(joins: [Join], timer: Timer) -> Bool {
  var total = Quantity.constant(Fraction(0))
  for i in timer.steps(size) {
    total = joined(joins[i % joins.size], total, coin("coin {i}"))
  }

  total.variance() == Fraction(size, 4) and total.breakdown().inputs.size == size
}

// Names each term and each subtotal, so the total has one line and ever more sources behind it.
fn named_subtotals(timer: Timer) -> Bool {
  var total = Quantity.constant(Fraction(0))
  for i in timer.steps(size) {
    term = coin("coin {i}").named("team {i}")
    sum = if i % 2 == 0 { total.add(term) } else { term.add(total) }
    total = sum.named("subtotal {i}")
  }

  [line] = total.breakdown().inputs else return false
  line.variance == Fraction(size, 4) and total.depends_on("coin 0")
}

fn teams_in_a_list(timer: Timer) -> Bool {
  var teams = List.filled(2, Quantity.constant(Fraction(0)))
  for i in timer.steps(size) {
    // allow(repeated-copy): This is how a user would write it, so the copy has to be cheap.
    teams[i % 2] = teams[i % 2].add(job_size("job {i}"))
  }

  total = teams[0].named("north").add(teams[1].named("south"))
  total.mean() == Fraction(2_000_000)
    and total.variance() == Fraction(30_000_000)
    and total.breakdown().inputs.map(line => "{line.source} {line.variance}")
      == ["north 15000000", "south 15000000"]
}

// Makes the long sum while the old total is still in a map, so that it can't be moved. Wherever a
// caller keeps a total, that's the most that it can cost.
fn copied_totals(timer: Timer, is_named: Bool) -> Bool {
  var totals = Map<Text, Quantity>()
  for i in timer.steps(size) {
    total = copy totals.get("total") else Quantity.constant(Fraction(0))
    sum = joined(Join.all[i % Join.all.size], total, coin("coin {i}"))
    totals["total"] = if is_named { sum.named("subtotal {i}") } else { sum }
  }

  total = totals.get("total") else return false
  total.variance() == Fraction(size, 4)
    and total.breakdown().inputs.size == (if is_named { 1 } else { size })
    and List.filled_by(size, i => "coin {i}").all(name => total.depends_on(name))
}

fn long_table() -> Bool {
  rows = List.filled_by(size, i => Outcome { value: Fraction(i), chance: Fraction(1, size) })
  Quantity.from_outcomes("die", rows).variance() == Fraction(size * size - 1, 12)
}

// Thirty years of monthly growth, whose exact moments have thousands of digits.
fn long_product() -> Bool {
  var total = Quantity.constant(Fraction(1)), square = Fraction(1)
  for i in 0..360 {
    total = total.mul(fair("month {i}", Fraction(99, 100), Fraction(101, 100)))
    square = square.mul(Fraction(10_001, 10_000))
  }

  total.variance() == square.sub(Fraction(1))
    and total.breakdown().inputs.size == 360
    and 0.95 < total.approximate_percentile(Fraction(1, 2)).value < 1.0
}

// Returns ratio + ratio² and so on, for this many terms.
fn series(ratio: Fraction, terms: Size) -> Fraction {
  power(ratio, terms + 1).sub(ratio).div(ratio.sub(Fraction(1)))
}

// Two years of daily takings that earn interest, so every day's line changes every day.
fn daily_takings(timer: Timer) -> Bool {
  (days, rate) = (730, Fraction(10_001, 10_000))
  var total = Quantity.constant(Fraction(0))
  for i in timer.steps(days) {
    total = total.add(fair("day {i}", Fraction(100), Fraction(200))).scaled(rate)
  }

  split = total.breakdown()
  total.mean() == series(rate, days).times(150)
    and total.variance() == series(rate.squared(), days).times(2500)
    and split.inputs[0].variance == power(rate.squared(), days).times(2500)
    and split.inputs[days - 1].variance.to_fixed(4) == "2500.5000"
    and split.joint_variance.is_zero()
}

// This is 0 once in 100,000 times, and otherwise 1.
fn works(name: Str) -> Quantity {
  Quantity.from_outcomes(name, [
    Outcome { value: Fraction(0), chance: Fraction(1, 100_000) },
    Outcome { value: Fraction(1), chance: Fraction(99_999, 100_000) },
  ])
}

fn all_parts_work(timer: Timer) -> Bool {
  parts = 500
  var total = Quantity.constant(Fraction(1))
  for i in timer.steps(parts) { total = total.mul(works("part {i}")) }

  (mean, lines) = (power(Fraction(99_999, 100_000), parts), total.breakdown().inputs)
  total.mean() == mean
    and total.variance() == mean.sub(mean.squared())
    and lines.size == parts
    and lines.all(line => line.variance.times(99_999) == mean.squared())
}

// The ways to shrink a running total, each of which changes all of its lines.
type Shrink = scaled | total_times | times_total | thinned | repeated | mixed

// Adds a coin and then shrinks the total by one part in 100,000 on average, over and over.
fn shrunk_by(shrink: Shrink, timer: Timer) -> Bool {
  (steps, kept) = (400, Fraction(99_999, 100_000))
  var total = Quantity.constant(Fraction(0))
  for i in timer.steps(steps) {
    sum = total.add(fair("coin {i}", Fraction(0), Fraction(2)))
    total = match shrink {
      :scaled => sum.scaled(kept)
      :total_times => sum.mul(works("step {i}"))
      :times_total => works("step {i}").mul(sum)
      :thinned => Quantity.random_sum(sum, works("step {i}"))
      :repeated => Quantity.random_sum(works("step {i}"), sum)
      :mixed => either("step {i}", sum, Quantity.constant(Fraction(0)), kept)
    }
  }

  lines = total.breakdown().inputs
  total.mean() == series(kept, steps)
    and lines.count(line => line.source.starts_with("coin")) == steps
}

// Each term has a new denominator, so the sum's keeps growing.
fn unlike_fractions() -> Bool {
  var total = Quantity.constant(Fraction(0))
  for i in 1..=2000 {
    total = total.add(fair("coin {i}", Fraction(-1, i), Fraction(1, i)))
  }

  total.variance().to_fixed(4) == "1.6444" and total.breakdown().inputs[0].source == "coin 1"
}

// Plans README.md's day, and checks that one step less isn't guaranteed.
fn tiny_risk() -> Bool {
  risk = Fraction(1, 1_000_000_000_000_000).squared()
  step = Fraction(1, 1_000_000_000)
  day = samples.day()
  capacity = day.safe_capacity(risk, step)
  floor = day.safe_floor(risk, step)
  overtime = day.average_overtime(capacity.value, step)
  not risk.is_below(capacity.guarantee.at_most)
    and risk.is_below(day.chance_more_than(capacity.value.sub(step)).at_most)
    and floor.value.is_zero()
    and overtime.at_most == step
}
