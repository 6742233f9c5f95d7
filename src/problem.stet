// Why a description, a combination or a question was refused.

import ./fraction { Fraction }

pub type Problem =
  | negative_variance
  | impossible_moments
  | wrong_moment_count
  | moments_outside_range
  | negative_chance
  | wrong_total_chance(Fraction)
  | not_a_count
  | shared_source(Text)
  | chance_out_of_range
  | too_large_for_float
  | risk_out_of_range
  | step_not_positive
  | risk_never_zero

pub Problem is Shown {
  fn text(self) -> Text {
    match self {
      :negative_variance => "a variance or a standard deviation can't be negative"
      :impossible_moments => "no random quantity has these moments"
      :wrong_moment_count => "give the first two, three or four moments"
      :moments_outside_range => "no quantity that stays in this range has these moments"
      :negative_chance => "a chance can't be negative"
      :wrong_total_chance(total) => "the chances add up to {total}, and not to 1"
      :not_a_count => "a number of terms has to be known to be whole, and not negative"
      :shared_source(name) => "both values depend on \"{name}\", so they aren't independent"
      :chance_out_of_range =>
        "a percentile's chance has to be between 0 and 1, by a margin that a float can hold"
      :too_large_for_float =>
        "the quantity is too large or too skewed to estimate in floating point"
      :risk_out_of_range => "a risk has to be at least 0, and below 1"
      :step_not_positive => "a step has to be positive"
      :risk_never_zero => "a risk of 0 can't be guaranteed on this side of the quantity"
    }
  }
}
