// Arithmetic on the averages of a quantity's powers. In each list here, item k is the average of
// X^k, so the list starts with the total weight of the outcomes, which for chances is 1.

import ./fraction { Fraction }

// Returns the averages after each outcome's weight is multiplied by X - root. That takes one more
// power of X, so the result is one shorter.
pub fn weighted(averages: [Fraction], root: Fraction) -> List<Fraction> {
  claim result.size == max(averages.size - 1, 0)

  List.filled_by(max(averages.size - 1, 0), k => averages[k + 1].sub(root.mul(averages[k])))
}

// Returns the averages of the powers of X - center.
pub fn about(averages: [Fraction], center: Fraction) -> List<Fraction> {
  claim result.size == averages.size

  var shifted = List<Fraction>(), rest = copy averages
  while rest.first() is some(average) {
    decreases rest.size

    shifted.push(average)
    rest = weighted(rest, center)
  }

  shifted
}
