# Notes

## Open questions about the spec
- **When are two values the same source?** SPEC.md doesn't say. Here every input has a name, and equal names are one source. So reusing a name by accident causes a refusal, but giving one real thing two names makes it count as two independent things.
- **Whose is the variance that two factors only cause together?** SPEC.md asks what each input contributes, but a product's variance isn't a sum of one part for each. Here that part is shown on a line of its own, since sharing it out pair by pair would depend on the order of the factors.
- **How many moments are "a few"?** Here two, three or four. One that wasn't given is unknown, and is never guessed.
- **Should the guarantees be tighter near the mean, and for whole values?** SPEC.md leaves the choice of bounds to the package. Here the four-moment bound is only used far out, so a fair coin of 0 or 1 gets 83.34% for 0.6 or more, where four moments could give 50%. And a threshold isn't rounded for whole values, so a count can get a looser guarantee for 1/2 or more than for 1 or more. Both are safe, and tightening either takes a new bound with its own proof.
- **How large can a model be?** SPEC.md gives no size. Here everything stays exact, so a product of thousands of factors, or a table with thousands of different denominators, takes minutes or more. Tuning could shorten that, but only rounding would stop the numbers from growing.

## Rules that must always hold
1. The means and variances of independent quantities add exactly.
2. The moments of a sum, product, mixture or random sum are just what I'd get by listing every outcome.
3. Two values that share a source are never combined as if they were independent.
4. A negative variance is rejected, and no result has one.
5. The real chance of a tail is never above its guarantee, and the guarantee is the tightest of the package's bounds that applies.
6. For a quantity that's known to be whole, two thresholds that take in the same whole numbers get the same guarantee.
7. The contributions add up to the variance, and none is negative.
8. An approximate percentile is never passed off as a guarantee, and neither its value nor its printed number contradicts one, unless the guarantees leave too little room for any that a float can give, as for a constant third.

## Other rules
- A result's third or fourth moment is unknown if that of an input is. A quantity that doesn't vary has them all.
- Moments that no quantity has are rejected, and so are ones that no quantity in the given range has.
- A count has to be known to be whole and not negative, from its table or its range. Wholeness is kept by sums, products and mixtures of whole values, and is lost on scaling by a number that isn't whole.
- An input whose values are whole has its limits rounded inward to whole numbers.
- A row or a branch with a chance of 0 affects neither the moments nor the range, but a branch's inputs still count as sources. So does an input that's multiplied by 0.
- A random sum shares its sources with its term, so adding the same term to it is refused. One more job needs a name of its own.
- A factor contributes its variance times the square of the other factor's mean, and the rest of a product's variance is joint.
- A mixture's choice contributes the variance between its branches' means, and each branch's inputs are weighted by its chance. Inputs of the same name in several branches get one line.
- In a random sum, the count's inputs are weighted by the square of the term's mean, and the term's by the count's mean.
- Both tails include the threshold. If no bound gives less, the guarantee is 1. A printed guarantee is rounded up.
- An estimate uses Cornish-Fisher if the kurtosis is at most 6 and that curve always rises, or else a shifted gamma if there's any skew, or else a normal curve.
- An estimate that the guarantees rule out is moved to the nearest float that they allow, and says so. If they allow no float, as for a constant third, it's the float nearest to the mean.
- For a whole quantity, the guarantees can rule out the mean itself. An estimate that they allow keeps its value, even if that isn't whole.
- A printed estimate keeps its whole part, and drops the decimals after four significant digits. If the guarantees rule out that number, it's rounded the other way, or else keeps as many more digits as they need. If they rule out all of those, as for a constant third, it's rounded as usual.
- A percentile's chance is strictly between 0 and 1. An estimate is refused if it, or its chance, is beyond what floats can hold.
- Dividing a `Fraction` by 0 is the caller's mistake, and panics.
