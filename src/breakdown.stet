// What each input contributes to a quantity's variance.

import ./fraction { Fraction }
import ./sources { Sources }

// What one input causes by itself. `share` is its fraction of the whole variance, or 0 if there's
// no variance.
pub data Contribution { source: Text, variance: Fraction, share: Fraction }

// The inputs' variances and the joint one add up to the variance.
pub data Breakdown {
  // The largest is first, and ties are in order of name.
  inputs: List<Contribution>,
  // What the factors of products cause only by varying together.
  joint_variance: Fraction,
  joint_share: Fraction,
}

internal fn break_down(variance: Fraction, sources: Sources) -> Breakdown {
  proved require variance.top() >= 0
  claim every input in result.inputs { input.variance.top() >= 0 and input.share.top() >= 0 }

  var inputs = List<Contribution>(), joint = variance
  for source, part in sources.parts {
    inputs.push(Contribution { source, variance: part, share: share_of(part, variance) })
    joint = joint.sub(part)
  }

  inputs.sort_with(comes_before)
  Breakdown { inputs, joint_variance: joint, joint_share: share_of(joint, variance) }
}

fn share_of(part: Fraction, whole: Fraction) -> Fraction {
  if whole.is_zero() { Fraction(0) } else { part.div(whole) }
}

fn comes_before(a: Contribution, b: Contribution) -> Bool {
  if a.variance == b.variance { a.source < b.source } else { b.variance.is_below(a.variance) }
}
