// The multiples of a step, which a plan's answers are chosen from.

import ./fraction { Fraction }

// Returns the least multiple of the step that isn't below the number.
internal fn round_up(number: Fraction, step: Fraction) -> Fraction {
  require step.is_positive()

  number.div(step).ceil().mul(step)
}

// Returns the least multiple of the step that's enough. There has to be one, and all that's above
// it has to be enough too. A poor guess only makes the search longer.
internal fn least_multiple(
  step: Fraction,
  guess: Fraction,
  is_enough: fn(Fraction) -> Bool,
) -> Fraction {
  require step.is_positive()

  // Move away from the guess in strides that double, until there's a multiple on each side.
  var enough = round_up(guess, step), short = enough, stride = step
  while is_enough(short) {
    short = short.sub(stride)
    stride = stride.times(2)
  }

  while not is_enough(enough) {
    enough = enough.add(stride)
    stride = stride.times(2)
  }

  while enough.sub(step) != short {
    middle = round_up(short.add(enough).div(Fraction(2)), step)
    if is_enough(middle) { enough = middle } else { short = middle }
  }

  enough
}
