# Notes

## Rules that must always hold
1. The moments of a sum, product, mixture or random sum are just what listing every outcome would give. So the means and variances of independent quantities add exactly.
2. Two values that share a source are never combined as if they were independent, whatever they've been named.
3. A negative variance is rejected, and no result has one.
4. The real chance of a tail is never above its guarantee, and the guarantee is the tightest of the package's bounds that applies.
5. For a quantity that's known to be whole, two thresholds that take in the same whole numbers get the same guarantee.
6. A breakdown's lines and its joint part add up to the variance, and none is negative.
7. An approximate percentile is never passed off as a guarantee. Neither its value nor its printed number contradicts one, unless the guarantees leave too little room for any that a float can give, as for a constant third.
8. The real chance of being above a safe capacity, or below a safe floor, is never more than the risk, and one step tighter isn't guaranteed to meet it.
9. The real average overtime or idle time is never above its limit.
10. Naming a quantity changes none of its moments, guarantees, plans or estimates.

## Other rules
**Inputs and combinations**
- Moments that no quantity has are rejected, and so are ones that no quantity in the given range has.
- A sum, product or mixture of whole values is known to be whole. That's lost on scaling by a number that isn't whole.
- A row or a branch with a chance of 0 affects neither the moments nor the range.
- A source is never dropped, even from a branch with a chance of 0, a factor that's multiplied by 0 or a random sum's term. So adding one more job to a random sum takes a name of its own.
- A refusal may mention a source that no breakdown shows, such as an earlier name. A named constant is a source too, so it can't be added to itself as a plain constant can.
- Dividing a `Fraction` by 0 is the caller's mistake, and panics.

**Breakdowns**
- A factor contributes its variance times the square of the other factor's mean. The rest of a product's variance is joint, and isn't shared out among the inputs.
- In a random sum, the count's inputs are weighted by the square of the term's mean, and the term's by the count's mean.
- A mixture's choice contributes the variance between its branches' means, and each branch's inputs are weighted by its chance. An input that's in several branches gets one line, for just those where it isn't inside a named part.

**Guarantees**
- A guarantee comes from the range itself, Markov's bound, Cantelli's or the four-moment bound of Chebyshev, Markov and Stieltjes. Markov's needs an end of the range on the other side. The last needs a threshold that's far enough out, which is more than one standard deviation if there's no skew.
- For a whole quantity, a threshold is first rounded to the nearest whole number in its tail, so 6/5 or more gets the guarantee for 2 or more.
- If no bound gives less, a guarantee is 1. It's printed rounded up, so it can print as more than a risk that it meets.
- For a whole quantity, "more than x" gets the guarantee for the least whole number above x, or more. For any other, it's 0, out of range, if x is the top of the range; else 0, by Cantelli's bound, if x is the mean and there's no variance; else the guarantee for x or more. "Less than" is the mirror image.

**Plans**
- A safe capacity or floor may be 0 or negative.
- With g as the capacity minus the mean, the average overtime has three limits, whether or not the quantity is whole. The average idle time has the same ones, each plus g. Each that applies is rounded up to a multiple of the step. The answer is the least, and names the earliest if they tie.
  - The range bound needs an end of the range. It's max(0, -g) if the capacity is at or beyond an end. Otherwise it's (mean - low)(high - capacity) / (high - low) with both ends, mean - low with only a low end, and high - capacity with only a high end.
  - Scarf's bound is (√(variance + g²) - g) / 2.
  - The fourth-power bound needs the fourth central moment, and a g that isn't 0. It's max(0, -g) + 27 × fourth / (256 × |g|³).
- A capacity, a floor or an average's limit prints exactly: as a decimal with no trailing zeros if it has one that ends, and otherwise as a fraction.

**Estimates**
- A percentile's chance is strictly between 0 and 1. An estimate is refused if it, or its chance, is beyond what floats can hold.
- An estimate uses Cornish-Fisher if the kurtosis is at most 6 and that curve always rises, or else a shifted curve if there's any skew, or else a normal one. A shifted curve has the quantity's mean, variance and skewness, and is mirrored if that's negative.
- An estimate is moved only if the guarantees rule it out, which for a whole quantity they can do even at the mean. It goes to the nearest float that they allow, whole or not, and says so. If they allow no float, it's the float nearest to the mean.
- A printed estimate keeps its whole part, and drops the decimals after four significant digits. If the guarantees rule out that number, it's rounded the other way, or else keeps as many more digits as they need. If they rule out all of those, it's rounded as usual.
