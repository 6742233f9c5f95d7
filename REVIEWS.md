# Reviews

## 2027-01-09, of f936005
I found no wrong answer and no panic. I found one bug of speed.

### Bug: five years of daily takings, with interest, take eleven minutes
```stet
var total = Quantity.constant(Fraction(0))
for day in 0..1825 {
  takings = Quantity.from_outcomes("day {day}", [
    Outcome { value: Fraction(100), chance: Fraction(1, 2) },
    Outcome { value: Fraction(200), chance: Fraction(1, 2) },
  ])
  total = total.add(takings).scaled(Fraction(10001, 10000))
}
```
- **The right answer** is a mean of about 300334.83 and a variance of about 5506922.44, in seconds. The same loop in Python's `fractions`, with four moments, the range and every day's line kept exact at each step, takes 23 s, or 30 s with the shares. If it works out the lines once at the end, that's 9 s and 15 s.
- **What it did:** a program from `stet build` gave that answer after 642 s. It took 3.5 s for 365 days, 30 s for 730 and 112 s for 1,095. Naming each subtotal, so that there's only one line, still took 171 s for 1,825.
- README.md's "What's slow" warns of long products, and of 20 seconds. It doesn't mention a running total that earns interest, and exactness doesn't need this much time.

### For the owner to decide
Each of these is as README.md or NOTES.md says, but could hurt a user.
1. **A name that no longer shows still blocks a sum.** Name the day "north" and then "shop A". Name the other day, which shares no input with it, "north" and then "shop B". Adding the shops is refused: `both values depend on "north", so they aren't independent`. They are independent, so two shops can't each have a team called north. Should a name that's been covered by another stay a source?
2. **A factor inside a random sum's term is drawn afresh for each term, with no warning.** Take a Poisson count of 100 jobs of README.md's size, and a pace of 1/2 or 3/2. At a risk of 1/20 and a step of 15, `random_sum(jobs, size.mul(pace))` has a safe capacity of 2760, and `random_sum(jobs, size).mul(pace)` has 3960. Someone who means one pace for the whole day and writes the first is overrun on more than one day in three. README.md has one sentence on this, with no example.
3. **Four printed digits can hide the whole spread.** With a mean of 1000 and a deviation of 1/4, the median and the 95th percentile (1000.41) both print as "about 1000".
4. **No guarantee prints as less than 0.01%, unless it's 0.** The day's capacity at a risk of one in a million and a step of 15 prints "3720, exceeded with a chance of at most 0.01%". That's true, but reads as a hundred times the risk that was asked for.

### What I tried
All of it went through a program that imports the package, with the answers checked in Python.
- The ticket's seven cases, the numbers in README.md's examples, and odd names and number texts.
- 16,000 generated models of tables and partly known inputs, with every combination and naming, chances down to 1 in 10^12 and values up to 10^15. I compared their moments, ranges, breakdowns, four kinds of tail, capacities, floors and averages with a list of every outcome, and with NOTES.md's formulas. All agreed.
- Eleven percentiles of each. The only printed ones that a guarantee rules out, or that fall as the chance rises, came from a spread of a few floats, which is rule 8's exception. Shifted gamma estimates, for skews from 0.005 to 1000, were within 0.001 deviations of a separate calculation.
- Which moments a range accepts: 12,000 sets on whole ranges against an exact search, and 6,000 on open ranges against very wide ones. All agreed.
- Size: 100,000 tied named inputs, 100,000 branches and a table of 100,000 floats each take about 2 s. Building and then querying 360 months of growth takes 2 to 5 s. A running total that goes through a mixture at each step takes 18 s for 8,000 steps, or 45 s for 1,000 if its chances are 99/100 and 1/100.

## 2027-01-09, of b1dd40f
This looked where the review above didn't. I found no wrong exact answer, no broken guarantee and no panic. I found two bugs of speed. The times are of programs from `stet build`.

### Bug: the chance that 1,000 parts all work takes four minutes
```stet
var works = Quantity.constant(Fraction(1))
for i in 0..1000 {
  works = works.mul(Quantity.from_outcomes("part {i}", [
    Outcome { value: Fraction(0), chance: Fraction(1, 100_000) },
    Outcome { value: Fraction(1), chance: Fraction(99_999, 100_000) },
  ]))
}
```
- **The right answer** is a mean of about 0.99005, in seconds. Python's `fractions` takes 23 s, with four moments and every part's line kept exact at each step.
- **What it did:** it gave that answer after 246 s.
- This may be the same bug as the daily takings above, so try both on a fix. README.md warns that a long product can take 20 seconds. Its advice, to round the table's values, is no help here, since they're 0 and 1.

### Bug: two teams' totals, kept in a list, take over 100 times as long as one total
Here `job(name)` is README.md's table of job sizes, under that name.
```stet
var teams = List.filled(2, Quantity.constant(Fraction(0)))
for i in 0..100_000 { teams[i % 2] = teams[i % 2].add(job("job {i}")) }
total = teams[0].named("north").add(teams[1].named("south"))
```
- **The right answer** is a mean of 2,000,000 and a variance of 30,000,000, in "a second or two". README.md promises that for 100,000 inputs unless a total is used again, and this loop never uses an old one. The same jobs in one plain variable take 0.8 s.
- **What it did:** it gave that answer after 107 s, or 92 s with the teams in a Map. With 20,000 jobs, each takes about 2.3 s.
- The compiler warns the caller of a repeated copy, but the Map's loop already has the `edit` that the warning suggests. Taking the total out with `replace` before each sum takes 0.9 s, and README.md doesn't mention that.

### For the owner to decide
1. **A percentile of long-run growth can be ten times too high, with no sign of a poor fit.** Multiply 360 months that each grow by 0.96 or 1.05, with equal chances. Someone who plans on the "one in a thousand" figure falls short 36% of the time. None of these estimates is marked as adjusted. An estimate guarantees nothing, and NOTES.md's rule does pick the shifted gamma. But README.md only warns of "few outcomes or several peaks", and this has 361 outcomes and one peak.

   | Percentile | Printed | Real |
   |-|-|-|
   | 0.1 | about 3.029 | 0.312 |
   | 1 | about 3.029 | 0.584 |
   | 5 | about 3.029 | 1.000 |
   | 50 | about 3.483 | 4.197 |
   | 95 | about 17.81 | 17.60 |

2. **README.md doesn't say which kurtosis `from_shape` takes, and the other kind can give a false guarantee.** Spreadsheets and SciPy report the excess over 3. A time of 20, 30 or 40, with chances of 1/8, 3/4 and 1/8, has a mean of 30, a deviation of 5, no skew and a kurtosis of 4, which is an excess of 1. Given 1, the package accepts it, says that 40 or more has a chance of "at most 0.00%", and offers a capacity of 36 at a risk of 0. That's overrun one day in eight. Given 4, it rightly says 12.50%. Only comments in the source say that a normal curve's is 3.
3. **One tiny input with just two moments changes the whole plan.** Add noise with a mean of 0 and a variance of 1 to README.md's day, whose variance is 8400. The capacity at a risk of 1/20 and a step of 15 rises from 495 to 645, and the 99th percentile falls from 486.1 to 453.2. That follows NOTES.md, and the answers name a different bound and curve, but nothing says which input lost the third and fourth moments.
4. **Skipping a refused input makes a long sum take minutes.** With `total = total.add(job(…)) catch _ { continue }`, 100,000 jobs take 270 s, though none is refused. README.md says that the total is copied after a `catch`, but not what that costs.

### What I tried
All of it went through a program that added the package as README.md says, with the answers checked in Python.
- Quantities with endless outcomes, which the proofs don't cover: 600 random sums with Poisson or negative binomial counts, and gamma inputs. Their tails, capacities, floors and averages, 12,000 questions in all, were compared with the real distributions. No guarantee was broken.
- About 100,000 calls of `Fraction` itself, with up to 5,000 bits and at the edges of words and floats: arithmetic, all seven roundings, floats both ways, and odd texts. Also 10,000 sets of moments, given and read back as shapes and powers. All agreed.
- Tables read from JSON and CSV, and a 360-month breakdown written as JSON and read back. A number that isn't understood, such as `75%` or `1E-05`, is refused and not misread.
- Printed estimates at 0, below 0, and near 10^-8 and 10^24.
- A year of a branching population, a year of a stock that's thinned and topped up, 100,000 insurance policies, 2,000 observed rates and an exact binomial table of 1,001 rows. Each is built in under 2 s, and no question then took more than about a second. Thirty years of monthly savings take 4 s, and forty of growth take 12 s.
