// The multiples of a step, which a plan's answers are chosen from.

part proofs/lemmas/multiples

import ./fraction { Fraction }
import ./proofs/lemmas/ratios { ratio_compare, ratio_sum }

// Returns the least multiple of the step that isn't below the number.
internal fn round_up(number: Fraction, step: Fraction) -> Fraction {
  require step.is_positive()
  claim is_multiple(result, step)
  claim number.is_at_most(result)

  steps = number.div(step)
  count = steps.ceil()
  multiple = count.mul(step)
  proof rounding_is_upward(number, step, steps, count, multiple)
  multiple
}

// Returns the least multiple of the step that's enough. There has to be one, and all that's above
// it has to be enough too. A poor guess only makes the search longer.
internal fn least_multiple(
  step: Fraction,
  guess: Fraction,
  is_enough: fn(Fraction) -> Bool,
) -> Fraction {
  require step.is_positive()
  claim is_multiple(result, step)
  claim is_enough(result) and not is_enough(result.sub(step))

  // Move away from the guess in strides that double, until there's a multiple on each side.
  var enough = round_up(guess, step), short = enough, stride = step
  while is_enough(short) {
    invariant is_multiple(stride, step)

    short = short.sub(stride)
    stride = stride.add(stride)
  }

  while not is_enough(enough) {
    invariant is_multiple(stride, step) and is_multiple(enough, step)

    enough = enough.add(stride)
    stride = stride.add(stride)
  }

  while enough.sub(step) != short {
    invariant is_enough(enough) and not is_enough(short) and is_multiple(enough, step)

    middle = round_up(short.add(enough).div(Fraction(2)), step)
    if is_enough(middle) { enough = middle } else { short = middle }
  }

  enough
}

// The claims are written in terms of this definition.

pub spec fn is_multiple(number: Fraction, step: Fraction) -> Bool {
  opaque
  step.top() > 0 and (number.top() * step.bottom()) % (number.bottom() * step.top()) == 0
}
