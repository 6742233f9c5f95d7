# Notes

## Rules that must always hold
1. The means and variances of independent quantities add exactly.
2. The moments of a sum, product, mixture or random sum are just what I'd get by listing every outcome.
3. Two values that share a source are never combined as if they were independent.
4. A negative variance is rejected, and no result has one.
5. The real chance of a tail is never above its guarantee, and the guarantee is the tightest of the package's bounds that applies.
6. For a quantity that's known to be whole, two thresholds that take in the same whole numbers get the same guarantee.
7. The contributions add up to the variance, and none is negative.
8. An approximate percentile is never passed off as a guarantee, and neither its value nor its printed number contradicts one, unless the guarantees leave too little room for any that a float can give, as for a constant third.

## Other rules
- "A few" moments, in SPEC.md, are two, three or four.
- A result's third or fourth moment is unknown if that of an input is. A quantity that doesn't vary has them all.
- Moments that no quantity has are rejected, and so are ones that no quantity in the given range has.
- A count has to be known to be whole and not negative, from its table or its range. Wholeness is kept by sums, products and mixtures of whole values, and is lost on scaling by a number that isn't whole.
- An input whose values are whole has its limits rounded inward to whole numbers.
- A row or a branch with a chance of 0 affects neither the moments nor the range, but a branch's inputs still count as sources. So does an input that's multiplied by 0.
- A random sum shares its sources with its term, so adding the same term to it is refused. One more job needs a name of its own.
- A factor contributes its variance times the square of the other factor's mean, and the rest of a product's variance is joint. That has a line of its own, and isn't shared out among the inputs.
- A mixture's choice contributes the variance between its branches' means, and each branch's inputs are weighted by its chance. Inputs of the same name in several branches get one line.
- In a random sum, the count's inputs are weighted by the square of the term's mean, and the term's by the count's mean.
- Both tails include the threshold. If no bound gives less, the guarantee is 1. A printed guarantee is rounded up.
- Near the mean, where the four-moment bound doesn't apply, no other bound takes its place, even if four moments could give a tighter limit.
- An estimate uses Cornish-Fisher if the kurtosis is at most 6 and that curve always rises, or else a shifted gamma if there's any skew, or else a normal curve.
- An estimate that the guarantees rule out is moved to the nearest float that they allow, and says so. If they allow no float, as for a constant third, it's the float nearest to the mean.
- For a whole quantity, the guarantees can rule out the mean itself. An estimate that they allow keeps its value, even if that isn't whole.
- A printed estimate keeps its whole part, and drops the decimals after four significant digits. If the guarantees rule out that number, it's rounded the other way, or else keeps as many more digits as they need. If they rule out all of those, as for a constant third, it's rounded as usual.
- A percentile's chance is strictly between 0 and 1. An estimate is refused if it, or its chance, is beyond what floats can hold.
- Dividing a `Fraction` by 0 is the caller's mistake, and panics.
