# Reviews

## 2027-01-09, of f936005
I found no wrong answer and no panic. I found one bug of speed.

### Bug: five years of daily takings, with interest, take eleven minutes
```stet
var total = Quantity.constant(Fraction(0))
for day in 0..1825 {
  takings = Quantity.from_outcomes("day {day}", [
    Outcome { value: Fraction(100), chance: Fraction(1, 2) },
    Outcome { value: Fraction(200), chance: Fraction(1, 2) },
  ])
  total = total.add(takings).scaled(Fraction(10001, 10000))
}
```
- **The right answer** is a mean of about 300334.83 and a variance of about 5506922.44, in seconds. The same loop in Python's `fractions`, with four moments, the range and every day's line kept exact at each step, takes 23 s, or 30 s with the shares. If it works out the lines once at the end, that's 9 s and 15 s.
- **What it did:** a program from `stet build` gave that answer after 642 s. It took 3.5 s for 365 days, 30 s for 730 and 112 s for 1,095. Naming each subtotal, so that there's only one line, still took 171 s for 1,825.
- README.md's "What's slow" warns of long products, and of 20 seconds. It doesn't mention a running total that earns interest, and exactness doesn't need this much time.

### For the owner to decide
Each of these is as README.md or NOTES.md says, but could hurt a user.
1. **A name that no longer shows still blocks a sum.** Name the day "north" and then "shop A". Name the other day, which shares no input with it, "north" and then "shop B". Adding the shops is refused: `both values depend on "north", so they aren't independent`. They are independent, so two shops can't each have a team called north. Should a name that's been covered by another stay a source?
2. **A factor inside a random sum's term is drawn afresh for each term, with no warning.** Take a Poisson count of 100 jobs of README.md's size, and a pace of 1/2 or 3/2. At a risk of 1/20 and a step of 15, `random_sum(jobs, size.mul(pace))` has a safe capacity of 2760, and `random_sum(jobs, size).mul(pace)` has 3960. Someone who means one pace for the whole day and writes the first is overrun on more than one day in three. README.md has one sentence on this, with no example.
3. **Four printed digits can hide the whole spread.** With a mean of 1000 and a deviation of 1/4, the median and the 95th percentile (1000.41) both print as "about 1000".
4. **No guarantee prints as less than 0.01%, unless it's 0.** The day's capacity at a risk of one in a million and a step of 15 prints "3720, exceeded with a chance of at most 0.01%". That's true, but reads as a hundred times the risk that was asked for.

### What I tried
All of it went through a program that imports the package, with the answers checked in Python.
- The ticket's seven cases, the numbers in README.md's examples, and odd names and number texts.
- 16,000 generated models of tables and partly known inputs, with every combination and naming, chances down to 1 in 10^12 and values up to 10^15. I compared their moments, ranges, breakdowns, four kinds of tail, capacities, floors and averages with a list of every outcome, and with NOTES.md's formulas. All agreed.
- Eleven percentiles of each. The only printed ones that a guarantee rules out, or that fall as the chance rises, came from a spread of a few floats, which is rule 8's exception. Shifted gamma estimates, for skews from 0.005 to 1000, were within 0.001 deviations of a separate calculation.
- Which moments a range accepts: 12,000 sets on whole ranges against an exact search, and 6,000 on open ranges against very wide ones. All agreed.
- Size: 100,000 tied named inputs, 100,000 branches and a table of 100,000 floats each take about 2 s. Building and then querying 360 months of growth takes 2 to 5 s. A running total that goes through a mixture at each step takes 18 s for 8,000 steps, or 45 s for 1,000 if its chances are 99/100 and 1/100.
