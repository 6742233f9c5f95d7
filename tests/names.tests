import moments { Fraction, Moments, Quantity }
import ./model { Counts, Descriptions, Rows, Steps, Value, Weight, build }
import ./samples { coin, day, either, fair, job_size, lines }

fn other_day() -> Quantity {
  size = fair("repair size", Fraction(30), Fraction(60))
  Quantity.random_sum(Quantity.poisson("repairs", Fraction(4)), size)
}

fn north() -> Quantity { day().named("north") }

fn south() -> Quantity { other_day().named("south") }

fn shares(quantity: Quantity) -> List<Fraction> {
  quantity.breakdown().inputs.map(line => line.share)
}

test "a named day has one line, and the day's answers" {
  team = north()
  expect team.mean() == Fraction(240) and team.variance() == Fraction(8400)
  expect lines(team) == "north 8400; 0" and shares(team) == [Fraction(1)]
  expect "{team.chance_at_least(Fraction(480))}" == "at most 5.52% (the four-moment bound)"
  expect team.safe_capacity(Fraction(1, 20), Fraction(15)).value == Fraction(495)
  expect team.approximate_percentile(Fraction(95, 100)).rounded == "402.6"
}

test "each team in a sum has a line, until the sum is named" {
  total = north().add(south()).add(fair("cleanup", Fraction(20), Fraction(40)))
  expect total.variance() == Fraction(17_500)
  expect lines(total) == "south 9000, north 8400, cleanup 100; 0"
  expect shares(total) == [Fraction(18, 35), Fraction(12, 25), Fraction(1, 175)]
  expect lines(total.named("shop")) == "shop 17500; 0"
}

test "a name takes in what's joint inside it, and not what's joint outside" {
  pace = fair("pace", Fraction(9, 10), Fraction(11, 10))
  expect lines(day().mul(pace).named("north")) == "north 9060; 0"
  expect lines(north().mul(pace)) == "north 8400, pace 576; 84"
}

test "a named count is still a count" {
  (calm, rush) = (Quantity.poisson("calm", Fraction(12)), Quantity.poisson("rush", Fraction(20)))
  arrivals = either("kind of day", calm, rush, Fraction(4, 5)).named("arrivals")
  expect lines(Quantity.random_sum(arrivals, job_size())) == "arrivals 9536, job size 4080; 0"
}

test "named branches have a line for each name" {
  expect lines(either("site", north(), south())) == "south 4500, north 4200, site 900; 0"
  expect lines(either("site", day().named("team"), other_day().named("team")))
    == "team 8700, site 900; 0"
}

test "any name will do, and only the newest shows" {
  expect lines(day().named("jobs")) == "jobs 8400; 0"
  expect lines(day().named("")) == " 8400; 0"
  expect lines(north().named("east")) == "east 8400; 0"
  expect lines(north().named("east").named("north").named("north")) == "north 8400; 0"
}

test "a name is a source like any other" {
  expect north().add(coin("north")) fails :shared_source("north")
  expect north().add(north()) fails :shared_source("north")
  expect north().add(other_day().named("north")) fails :shared_source("north")
  expect either("north", north(), south()) fails :shared_source("north")
}

test "naming guesses no moment" {
  guess = Quantity.from_moments("hunch", Moments(Fraction(100), Fraction(100))).named("guess")
  expect guess.moments.third is none and guess.moments.fourth is none
}

test "a named constant has a line of 0, and is a source" {
  setup = Quantity.constant(Fraction(30)).named("setup")
  expect lines(setup) == "setup 0; 0" and shares(setup) == [Fraction(0)]
  expect setup.add(setup) fails :shared_source("setup")
}

test "a name doesn't make a quantity independent of what's inside it" {
  jobs = Quantity.poisson("jobs", Fraction(12))
  team = if each(true, false) { north() } else { north().add(south()).named("shop").neg() }
  expect team.depends_on("jobs") and team.depends_on("north")
  expect team.add(day()) fails :shared_source("jobs")
  expect team.add(day().named("west")) fails :shared_source("jobs")
  expect jobs.sub(team) fails :shared_source("jobs")
  expect team.scaled(Fraction(0)).mul(jobs) fails :shared_source("jobs")
  expect Quantity.random_sum(jobs.named("arrivals"), team) fails :shared_source("jobs")
  expect either("jobs", team, south()) fails :shared_source("jobs")
  expect either("site", team, south(), Fraction(0)).add(jobs) fails :shared_source("jobs")
}

test "an earlier name is still a source" {
  expect north().named("east").add(coin("north")) fails :shared_source("north")
}

test "an input has a line for just its part outside a name" {
  expect lines(either("site", north(), day())) == "north 4200, jobs 2400, job size 1800, site 0; 0"
  expect lines(either("site", day().named("jobs"), day())) == "jobs 6600, job size 1800, site 0; 0"
}

test "naming leaves one line, and changes no answer" (
  start: Rows,
  steps: Steps,
  descriptions: Descriptions,
  name: Text,
  halves: Value,
  weight: Weight,
) {
  plain = build(start, steps, descriptions[..each(0, 4)]).quantity
  named = plain.named(name)
  expect lines(named) == "{name} {plain.variance()}; 0"
  expect shares(named) == [Fraction(if plain.variance().is_zero() { 0 } else { 1 })]
  expect named.moments == plain.moments and named.range == plain.range

  (level, chance, step) = (Fraction(halves, 2), Fraction(weight, 21), Fraction(1, 4))
  expect named.chance_at_least(level) == plain.chance_at_least(level)
  expect named.chance_at_most(level) == plain.chance_at_most(level)
  expect named.chance_more_than(level) == plain.chance_more_than(level)
  expect named.chance_less_than(level) == plain.chance_less_than(level)
  expect named.safe_capacity(chance, step) == plain.safe_capacity(chance, step)
  expect named.safe_floor(chance, step) == plain.safe_floor(chance, step)
  expect named.average_overtime(level, step) == plain.average_overtime(level, step)
  expect named.average_idle_time(level, step) == plain.average_idle_time(level, step)
  expect named.approximate_percentile(chance) == plain.approximate_percentile(chance)
}

// There are few names, so that they often clash. The first four start as inputs.
type Name = Int where 0 <= it <= 7

// Picks a piece, by counting back from the newest.
type Pick = Int where 0 <= it <= 5

// Each move makes a new piece from earlier ones, unless it's refused.
type Move =
  | name(Pick, Name)
  | add(Pick, Pick)
  | mul(Pick, Pick)
  | repeat(Pick, Pick)
  | mix(Pick, Pick, Name)

type Moves = List<Move> where it.size <= 20

data Piece {
  quantity: Quantity,
  // The same, built with a plain input in place of each part that was named.
  stand_in: Quantity,
  // Every name that went into it.
  names: Set<Text>,
}

fn picked(pieces: [Piece], pick: Pick) -> Piece { pieces[pieces.size - 1 - pick % pieces.size] }

fn joined(
  a: Piece,
  b: Piece,
  is_refused: Bool,
  join: fn(Quantity, Quantity) -> Quantity fails moments.Problem,
) -> Piece? {
  if is_refused {
    expect join(a.quantity, b.quantity) fails :shared_source(_)
    return none
  }

  Piece {
    quantity: join(a.quantity, b.quantity),
    stand_in: join(a.stand_in, b.stand_in),
    names: a.names.union(b.names),
  }
}

fn after(pieces: [Piece], move: Move) -> Piece? {
  match move {
    :name(pick, number) => {
      (piece, name) = (picked(pieces, pick), "{number}")
      Piece {
        quantity: piece.quantity.named(name),
        stand_in: Quantity.from_moments(name, piece.stand_in.moments, piece.stand_in.range),
        names: piece.names.union(Set.of([name])),
      }
    }
    :add(first, second) | :mul(first, second) | :repeat(first, second) => {
      (a, b) = (picked(pieces, first), picked(pieces, second))
      joined(a, b, a.names.has_any(b.names), (x, y) => match move {
        :add(_, _) => x.add(y)
        :mul(_, _) => x.mul(y)
        else => Quantity.random_sum(x, y)
      })
    }
    :mix(first, second, number) => {
      (a, b, name) = (picked(pieces, first), picked(pieces, second), "{number}")
      is_refused = a.names.has(name) or b.names.has(name)
      piece = try joined(a, b, is_refused, (x, y) => either(name, x, y, Fraction(1, 3)))
      Piece { ..piece, names: piece.names.union(Set.of([name])) }
    }
  }
}

test "a named part has the lines of a plain input, and the sources of all that's in it" (
  tables: [Counts; 4],
  moves: Moves,
) {
  var pieces = List<Piece>()
  for number, counts in tables {
    rows = counts.map(((count, weight)) => (Value(count), weight))
    table = build(rows, []).quantity
    input = Quantity.from_moments("{number}", table.moments, table.range)
    pieces.push(Piece { quantity: input, stand_in: input, names: Set.of(["{number}"]) })
  }

  for move in moves {
    piece = after(pieces, move) else continue
    expect piece.quantity.breakdown() == piece.stand_in.breakdown()
    expect piece.quantity.moments == piece.stand_in.moments
    expect piece.quantity.range == piece.stand_in.range
    for number in 0..=7 {
      expect piece.quantity.depends_on("{number}") == piece.names.has("{number}")
    }

    pieces.push(piece)
  }
}
