# Notes

## Open questions about the spec
- **When are two values the same source?** SPEC.md doesn't say. Here every input has a name, and equal names are one source. So reusing a name by accident causes a refusal, but giving one real thing two names makes it count as two independent things.
- **Whose is the variance that two factors only cause together?** SPEC.md asks what each input contributes, but a product's variance isn't a sum of one part for each. Here that part is shown on a line of its own, since sharing it out pair by pair would depend on the order of the factors.
- **How many moments are "a few"?** Here two, three or four. One that wasn't given is unknown, and is never guessed.

## Rules that must always hold
1. The means and variances of independent quantities add exactly.
2. The moments of a sum, product, mixture or random sum are just what I'd get by listing every outcome.
3. Two values that share a source are never combined as if they were independent.
4. A negative variance is rejected, and no result has one.
5. The real chance of a tail is never above its guarantee, and the guarantee is the tightest of the package's bounds that applies.
6. The contributions add up to the variance, and none is negative.
7. An approximate percentile is never passed off as a guarantee, and never contradicts one.
