// What each input contributes to a quantity's variance.

import ./fraction { Fraction }
import ./sources { Sources }

// What one input causes by itself. `share` is its fraction of the whole variance, or 0 if there's
// no variance.
pub data Contribution { source: Text, variance: Fraction, share: Fraction }

// The inputs' variances and the joint one add up to the variance.
pub data Breakdown {
  // The largest is first, and ties are in order of name.
  inputs: List<Contribution>,
  // What the factors of products cause only by varying together.
  joint_variance: Fraction,
  joint_share: Fraction,
}

internal fn break_down(variance: Fraction, sources: Sources) -> Breakdown {
  proved require variance.top() >= 0
  claim every input in result.inputs { input.variance.top() >= 0 and input.share.top() >= 0 }
  claim every name: Text {
    if sources.has_one_part(name, variance) { result.is_one_line(name, variance) }
  }

  parts = sources.all_parts()
  var inputs = List<Contribution>(), joint = variance
  for source, part in parts {
    invariant inputs.size + _rest.size() == parts.size
    invariant if inputs.size == 0 { joint == variance }
    invariant if inputs.size == 1 and inputs[0].variance == variance { joint.top() == 0 }
    invariant every input in inputs { input.variance.top() >= 0 and input.share.top() >= 0 }
    invariant every input in inputs { parts.get(input.source) == input.variance }
    invariant every input in inputs {
      if input.variance == variance { is_all_of(input.share, variance) }
    }

    inputs.push(Contribution { source, variance: part, share: share_of(part, variance) })
    joint = joint.sub(part)
  }

  inputs.sort_with(comes_before)
  Breakdown { inputs, joint_variance: joint, joint_share: share_of(joint, variance) }
}

fn share_of(part: Fraction, whole: Fraction) -> Fraction {
  claim if part.top() >= 0 and whole.top() >= 0 { result.top() >= 0 }
  claim if part.top() == 0 { result.top() == 0 }
  claim if part == whole { is_all_of(result, whole) }

  if whole.is_zero() { Fraction(0) } else { part.div(whole) }
}

fn comes_before(a: Contribution, b: Contribution) -> Bool {
  if a.variance == b.variance { a.source < b.source } else { b.variance.is_below(a.variance) }
}

// Whether one line, with this name, has all of the variance.
pub spec fn Breakdown.is_one_line(self, name: Text, variance: Fraction) -> Bool {
  @inputs.size == 1
    and @inputs[0].source == name
    and @inputs[0].variance == variance
    and is_all_of(@inputs[0].share, variance)
    and @joint_variance.top() == 0
    and @joint_share.top() == 0
}

// Whether the share is 1, or 0 if there's no variance.
spec fn is_all_of(share: Fraction, variance: Fraction) -> Bool {
  share.top() == if variance.top() == 0 { 0 } else { share.bottom() }
}
