// Everything that the package can refuse.
import ./percent { longest_total }

pub type Problem = duration_not_positive(Duration) | negative_wait(Duration) | too_long

pub Problem is Shown {
  fn text(self) -> Text {
    match self {
      :duration_not_positive(duration) => "a change has to take some time, and not {duration}"
      :negative_wait(wait) => "a pause, a gap or an offset can't be negative, as {wait} is"
      :too_long => "a timeline can't be longer than {longest_total}"
    }
  }
}
