// How much work will a repair shop have tomorrow, and what should it staff? All times are in
// minutes.

import moments { Branch, Fraction, Moments, Outcome, Quantity, Range }

fn workload() -> Quantity {
  // One day in five is a rush.
  jobs = Quantity.mixture("kind of day", [
    Branch { quantity: Quantity.poisson("calm arrivals", Fraction(12)), chance: Fraction(4, 5) },
    Branch { quantity: Quantity.poisson("rush arrivals", Fraction(20)), chance: Fraction(1, 5) },
  ])

  size = Quantity.from_outcomes("job size", [
    Outcome { value: Fraction(10), chance: Fraction(6, 10) },
    Outcome { value: Fraction(30), chance: Fraction(3, 10) },
    Outcome { value: Fraction(90), chance: Fraction(1, 10) },
  ])

  // The crew's pace is the same all day, so it multiplies the total and not each job.
  pace = Quantity.from_outcomes("pace", [
    Outcome { value: Fraction(9, 10), chance: Fraction(1, 2) },
    Outcome { value: Fraction(11, 10), chance: Fraction(1, 2) },
  ])

  // Only the shape of the cleanup time is known.
  shape = Moments.from_shape(
    Fraction(30),
    deviation: Fraction(10),
    skewness: Fraction(1),
    kurtosis: Fraction(5),
  )
  cleanup = Quantity.from_moments("cleanup", shape, Range.non_negative())

  Quantity.random_sum(jobs, size).mul(pace).add(cleanup)
}

fn print_share(label: Str, share: Fraction) {
  Console.print("  {label.pad_end(16)}{share.times(100).to_fixed(1).pad_start(5)}%")
}

fn main() {
  day = workload()
  Console.print("Mean {day.mean()} = {day.mean().to_fixed(1)}")
  Console.print("Variance {day.variance()} = {day.variance().to_fixed(1)}")

  Console.print("Where the variance comes from")
  breakdown = day.breakdown()
  for part in breakdown.inputs { print_share(part.source, part.share) }
  print_share("(jointly)", breakdown.joint_share)

  Console.print("Guaranteed")
  for minutes in [480, 720, 960] {
    Console.print("  {minutes} or more: {day.chance_at_least(Fraction(minutes))}")
  }

  (risk, shift_step, budget_step) = (Fraction(1, 20), Fraction(15), Fraction(1, 10))
  capacity = day.safe_capacity(risk, shift_step)
  Console.print("Guaranteed plan, to be overrun on at most one day in twenty")
  Console.print("  capacity: {capacity}")
  Console.print("  overtime: {day.average_overtime(capacity.value, budget_step)}")
  Console.print("  idle time: {day.average_idle_time(capacity.value, budget_step)}")
  Console.print("  floor: {day.safe_floor(risk, shift_step)}")

  Console.print("Approximate")
  for percent in [50, 95, 99] {
    Console.print("  {percent}th percentile: {day.approximate_percentile(Fraction(percent, 100))}")
  }
}
