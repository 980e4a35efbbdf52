// Everything that the package can refuse.
import ./percent { longest_total }

// The most changes that all the plays of a repeat, or of a back and forth, can have.
pub const most_repeated_changes = 1_000_000

// The start of the change that was refused.
pub data Place { element: Text, property: Text, time: Duration }

pub Place is Shown {
  fn text(self) -> Text { "{@property} of {@element} at {@time}" }
}

pub type Problem =
  | bad_name(Text)
  | bad_selector(Text)
  | bad_property(Text)
  | bad_value(Text)
  | duration_not_positive(Duration)
  | negative_wait(Duration)
  | too_long
  | overlap(Place)
  | no_start_value(Place)
  | two_values_at_once(Place)
  | shorthand_clash(element: Text, first: Text, second: Text)
  | count_not_positive(Int)
  | too_many_changes
  | negative_decimals(Int)

pub Problem is Shown {
  fn text(self) -> Text {
    match self {
      :bad_name(text) => "`{text}` isn't a CSS identifier, so it can't name an animation"
      :bad_selector(text) => "`{text}` isn't a single CSS selector"
      :bad_property(text) => "`{text}` isn't a property that keyframes can change"
      :bad_value(text) => "`{text}` isn't a value that a keyframe can hold"
      :duration_not_positive(duration) => "a change has to take some time, and not {duration}"
      :negative_wait(wait) => "a pause, a gap or an offset can't be negative, as {wait} is"
      :too_long => "a timeline can't be longer than {longest_total}"
      :overlap(place) => "{place}: a change starts before another has ended"
      :no_start_value(place) => "{place}: a property's first change needs a `from` value"
      :two_values_at_once(place) => "{place}: a change starts just as another ends, but from a different value, so it needs a pause before it"
      :shorthand_clash(element, first, second) =>
        "{first} and {second} of {element} set the same property, so one would hide the other"
      :count_not_positive(count) => "a step has to play at least 1 time, and not {count}"
      :too_many_changes =>
        "a step's plays can't have more than {most_repeated_changes.with_commas()} changes in all"
      :negative_decimals(decimals) =>
        "a percentage has to have 0 decimals or more, and not {decimals}"
    }
  }
}
