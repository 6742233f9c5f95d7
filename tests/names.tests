import moments { Branch, Fraction, Moments, Outcome, Quantity }
import ./model { day }

fn fair(name: Str, a: Fraction, b: Fraction) -> Quantity {
  Quantity.from_outcomes(name, [a, b].map(value => Outcome { value, chance: Fraction(1, 2) }))
}

fn coin(name: Str) -> Quantity { fair(name, Fraction(0), Fraction(1)) }

fn either(name: Str, a: Quantity, b: Quantity, chance: Fraction = Fraction(1, 2)) -> Quantity {
  Quantity.mixture(name, [
    Branch { quantity: a, chance },
    Branch { quantity: b, chance: Fraction(1).sub(chance) },
  ])
}

fn other_day() -> Quantity {
  size = fair("repair size", Fraction(30), Fraction(60))
  Quantity.random_sum(Quantity.poisson("repairs", Fraction(4)), size)
}

fn north() -> Quantity { day().named("north") }

fn south() -> Quantity { other_day().named("south") }

// Lists the lines' variances, and then the joint one.
fn lines(quantity: Quantity) -> Text {
  split = quantity.breakdown()
  "{split.inputs.map(line => "{line.source} {line.variance}").join(", ")}; {split.joint_variance}"
}

fn shares(quantity: Quantity) -> List<Fraction> {
  quantity.breakdown().inputs.map(line => line.share)
}

test "a named day has one line, and the day's answers" {
  team = north()
  expect team.mean() == Fraction(240) and team.variance() == Fraction(8400)
  expect lines(team) == "north 8400; 0" and shares(team) == [Fraction(1)]
  expect "{team.chance_at_least(Fraction(480))}" == "at most 5.52% (the four-moment bound)"
  expect team.safe_capacity(Fraction(1, 20), Fraction(15)).value == Fraction(495)
  expect team.approximate_percentile(Fraction(95, 100)).rounded == "402.6"
}

test "each team in a sum has a line, until the sum is named" {
  total = north().add(south()).add(fair("cleanup", Fraction(20), Fraction(40)))
  expect total.variance() == Fraction(17_500)
  expect lines(total) == "south 9000, north 8400, cleanup 100; 0"
  expect shares(total) == [Fraction(18, 35), Fraction(12, 25), Fraction(1, 175)]
  expect lines(total.named("shop")) == "shop 17500; 0"
}

test "a name takes in what's joint inside it, and not what's joint outside" {
  pace = fair("pace", Fraction(9, 10), Fraction(11, 10))
  expect lines(day().mul(pace).named("north")) == "north 9060; 0"
  expect lines(north().mul(pace)) == "north 8400, pace 576; 84"
}

test "a named count is still a count" {
  (calm, rush) = (Quantity.poisson("calm", Fraction(12)), Quantity.poisson("rush", Fraction(20)))
  arrivals = either("kind of day", calm, rush, Fraction(4, 5)).named("arrivals")
  size = Quantity.from_outcomes("job size", [
    Outcome { value: Fraction(10), chance: Fraction(3, 4) },
    Outcome { value: Fraction(50), chance: Fraction(1, 4) },
  ])

  expect lines(Quantity.random_sum(arrivals, size)) == "arrivals 9536, job size 4080; 0"
}

test "named branches have a line for each name" {
  expect lines(either("site", north(), south())) == "south 4500, north 4200, site 900; 0"
  expect lines(either("site", day().named("team"), other_day().named("team")))
    == "team 8700, site 900; 0"
}

test "any name will do, and only the newest shows" {
  expect lines(day().named("jobs")) == "jobs 8400; 0"
  expect lines(day().named("")) == " 8400; 0"
  expect lines(north().named("east")) == "east 8400; 0"
  expect lines(north().named("east").named("north").named("north")) == "north 8400; 0"
}

test "a name is a source like any other" {
  expect north().add(coin("north")) fails :shared_source("north")
  expect north().add(north()) fails :shared_source("north")
  expect north().add(other_day().named("north")) fails :shared_source("north")
  expect either("north", north(), south()) fails :shared_source("north")
}

test "naming guesses no moment" {
  guess = Quantity.from_moments("hunch", Moments(Fraction(100), Fraction(100))).named("guess")
  expect guess.moments.third is none and guess.moments.fourth is none
}

test "a named constant has a line of 0, and is a source" {
  setup = Quantity.constant(Fraction(30)).named("setup")
  expect lines(setup) == "setup 0; 0" and shares(setup) == [Fraction(0)]
  expect setup.add(setup) fails :shared_source("setup")
}

test "a name doesn't make a quantity independent of what's inside it" {
  jobs = Quantity.poisson("jobs", Fraction(12))
  team = if each(true, false) { north() } else { north().add(south()).named("shop").neg() }
  expect team.depends_on("jobs") and team.depends_on("north")
  expect team.add(day()) fails :shared_source("jobs")
  expect team.add(day().named("west")) fails :shared_source("jobs")
  expect jobs.sub(team) fails :shared_source("jobs")
  expect team.scaled(Fraction(0)).mul(jobs) fails :shared_source("jobs")
  expect Quantity.random_sum(jobs.named("arrivals"), team) fails :shared_source("jobs")
  expect either("jobs", team, south()) fails :shared_source("jobs")
  expect either("site", team, south(), Fraction(0)).add(jobs) fails :shared_source("jobs")
}

test "an earlier name is still a source" {
  expect north().named("east").add(coin("north")) fails :shared_source("north")
}

test "an input has a line for just its part outside a name" {
  expect lines(either("site", north(), day())) == "north 4200, jobs 2400, job size 1800, site 0; 0"
  expect lines(either("site", day().named("jobs"), day())) == "jobs 6600, job size 1800, site 0; 0"
}
