import ./containment { is_one_word, stays_in_place }
import ./easing { Easing }

// A change to one property of one element. Its times count from the start of its timeline.
pub data Change {
  element: Text,
  property: Text,
  from: Text?,  // If this is none, the change starts from where the property's last one ended.
  to: Text,
  easing: Easing,
  start: Duration,
  end: Duration,
} where 0s <= start < end

// An element, and one of its properties.
pub type Target = (Text, Text)

pub spec fn Change.target(self) -> Target { (@element, @property) }

// Whether this is another change, later by some microseconds, and with some cut from its end.
pub spec fn Change.is_delayed(self, original: Change, micros: Int, cut: Int) -> Bool {
  @start.micros() == original.start.micros() + micros
    and @end.micros() == original.end.micros() + micros - cut
    and identical(self, Change { ..original, start: @start, end: @end })
}

pub spec fn Change.is_contained(self) -> Bool {
  stays_in_place(@element)
    and is_one_word(@property)
    and (if @from is some(from) { stays_in_place(from) } else { true })
    and stays_in_place(@to)
}
