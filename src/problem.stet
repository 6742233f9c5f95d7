// Why a description or a combination was refused.

pub type Problem = negative_variance | impossible_moments | wrong_moment_count

pub Problem is Shown {
  fn text(self) -> Text {
    match self {
      :negative_variance => "a variance or a standard deviation can't be negative"
      :impossible_moments => "no random quantity has these moments"
      :wrong_moment_count => "give the first two, three or four moments"
    }
  }
}
