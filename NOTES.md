# Notes

## Rules that must always hold
1. The means and variances of independent quantities add exactly.
2. The moments of a sum, product, mixture or random sum are just what I'd get by listing every outcome.
3. Two values that share a source are never combined as if they were independent, whatever they've been named.
4. A negative variance is rejected, and no result has one.
5. The real chance of a tail is never above its guarantee, and the guarantee is the tightest of the package's bounds that applies.
6. For a quantity that's known to be whole, two thresholds that take in the same whole numbers get the same guarantee.
7. A breakdown's lines and its joint part add up to the variance, and none is negative.
8. An approximate percentile is never passed off as a guarantee, and neither its value nor its printed number contradicts one, unless the guarantees leave too little room for any that a float can give, as for a constant third.
9. The real chance of being above a safe capacity, or below a safe floor, is never more than the risk, and one step tighter isn't guaranteed to meet it.
10. The real average overtime or idle time is never above its limit.
11. Naming a quantity changes none of its moments, guarantees, plans or estimates.

## Other rules
- "A few" moments, in SPEC.md, are two, three or four.
- A result's third or fourth moment is unknown if that of an input is. A quantity that doesn't vary has them all.
- A kurtosis is given and read as the plain one, which is 3 for a normal curve. An excess kurtosis that's given by mistake is taken on trust, if some quantity has that shape.
- Moments that no quantity has are rejected, and so are ones that no quantity in the given range has.
- A count has to be known to be whole and not negative, from its table or its range. Wholeness is kept by sums, products and mixtures of whole values, and is lost on scaling by a number that isn't whole.
- An input whose values are whole has its limits rounded inward to whole numbers.
- A row or a branch with a chance of 0 affects neither the moments nor the range, but a branch's inputs still count as sources. So does an input that's multiplied by 0.
- A random sum shares its sources with its term, so adding the same term to it is refused. One more job needs a name of its own.
- A factor contributes its variance times the square of the other factor's mean, and the rest of a product's variance is joint. That has a line of its own, and isn't shared out among the inputs.
- A mixture's choice contributes the variance between its branches' means, and each branch's inputs are weighted by its chance. Inputs of the same name in several branches get one line.
- In a random sum, the count's inputs are weighted by the square of the term's mean, and the term's by the count's mean.
- Naming is never refused, and keeps the range. The result has one line, with the newest name and all of the variance, so its joint part is 0. In what's built from it, that name gets its line as any input's does.
- A named quantity's sources are its name and all that it had before, including earlier names. Those inside it get no lines for their part in it, but still count for rule 3, so a refusal may mention a name that no breakdown shows.
- An input that's inside a named branch of a mixture, and in plain view in another branch, gets a line for just that other branch.
- A named constant has its name as a source, so it can't be added to itself as a plain constant can.
- "At least" and "at most" include the threshold. If no bound gives less, the guarantee is 1. A printed guarantee is rounded up, so it can print as more than a risk that it meets.
- For a whole quantity, "more than x" gets the guarantee for the least whole number above x, or more. For any other, it's 0, out of range, if x is the top of the range; else 0, by Cantelli's bound, if x is the mean and there's no variance; else the guarantee for x or more. "Less than" is the mirror image.
- Near the mean, where the four-moment bound doesn't apply, no other bound takes its place, even if four moments could give a tighter limit.
- An estimate uses Cornish-Fisher if the kurtosis is at most 6 and that curve always rises, or else a shifted gamma if there's any skew, or else a normal curve.
- A shifted lognormal takes the gamma's place if the kurtosis is known and is strictly above 3 + 5/3 × skewness², compared exactly. Both have the quantity's mean, variance and skewness, and are mirrored if that's negative.
- An estimate that the guarantees rule out is moved to the nearest float that they allow, and says so. If they allow no float, as for a constant third, it's the float nearest to the mean.
- For a whole quantity, the guarantees can rule out the mean itself. An estimate that they allow keeps its value, even if that isn't whole.
- A printed estimate keeps its whole part, and drops the decimals after four significant digits. If the guarantees rule out that number, it's rounded the other way, or else keeps as many more digits as they need. If they rule out all of those, as for a constant third, it's rounded as usual.
- A percentile's chance is strictly between 0 and 1. An estimate is refused if it, or its chance, is beyond what floats can hold.
- A safe capacity is the least multiple of the step whose guarantee for "more than" is at most the risk, and a safe floor is the greatest whose guarantee for "less than" is. A multiple may be 0 or negative.
- A risk is at least 0 and below 1, and a step is positive. A bad risk, a bad step and a risk of 0 that no multiple guarantees are three refusals, checked in that order.
- With g as the capacity minus the mean, the average overtime has three limits. The average idle time has the same ones, each plus g. Wholeness plays no part.
  - The range bound needs an end of the range. It's max(0, -g) if the capacity is at or beyond an end. Otherwise it's (mean - low)(high - capacity) / (high - low) with both ends, mean - low with only a low end, and high - capacity with only a high end.
  - Scarf's bound is (√(variance + g²) - g) / 2.
  - The fourth-power bound needs the fourth central moment, and a g that isn't 0. It's max(0, -g) + 27 × fourth / (256 × |g|³).
- Each of an average's limits is rounded up to a multiple of the step before they're compared. The answer is the least, and names the earliest bound above if they tie.
- A capacity, a floor or an average's limit prints exactly: as a decimal with no trailing zeros if it has one that ends, and otherwise as a fraction.
- A caller's `const` can hold a quantity with up to 255 sources. Stet may refuse one with more, which has to be built as the program runs.
- Dividing a `Fraction` by 0 is the caller's mistake, and panics.
