// Turns a track into what its @keyframes rule says.
import ./percent { Scale, marks }
import ./track { Stop, Track }

pub data Keyframe { percentage: Text, value: Text, timing_function: Text? }

// Each property gets a rule of its own, because a keyframe has only one timing function for all of
// its properties.
pub data Definition { property: Text, keyframes: List<Keyframe> }

pub fn Definition.new(property: Str, stops: [Stop], scale: Scale) -> Definition {
  proved require every stop in stops { scale.covers(stop.time) }

  claim result.property == property and show(result.keyframes, stops, scale)

  var keyframes = List<Keyframe>()
  keyframes.reserve(stops.size)
  for index, stop in stops {
    invariant keyframes.size == index

    keyframes.push(Keyframe {
      percentage: scale.percentage(stop.time),
      value: stop.value,
      timing_function: if stops.get(index + 1) is some(next) {
        timing_function(stop, next)
      } else {
        none
      },
    })
  }

  Definition { property, keyframes }
}

// A hold between equal values needs no timing function. Between others, the value would drift.
fn timing_function(stop: Stop, next: Stop) -> Text? {
  if stop.easing is some(easing) { return easing.css() }
  if stop.value == next.value { none } else { "step-end" }
}

pub spec fn Definition.shows(self, track: Track, scale: Scale) -> Bool {
  opaque

  @property == track.property and show(@keyframes, track.stops, scale)
}

spec fn show(keyframes: [Keyframe], stops: [Stop], scale: Scale) -> Bool {
  keyframes.size == stops.size
    and every i, keyframe in keyframes { keyframe.shows(stops, i, scale) }
}

// Whether a keyframe has a stop's time and value, and then either has its easing or holds still.
spec fn Keyframe.shows(self, stops: [Stop], index: Int, scale: Scale) -> Bool {
  stop = stops.get(index) else return false
  if not marks(@percentage, stop.time, scale) or @value != stop.value { return false }

  next = stops.get(index + 1) else return @timing_function is none
  if stop.easing is some(easing) {
    return @timing_function is some(function) and function == easing.css()
  }

  if stop.value == next.value {
    @timing_function is none
  } else {
    @timing_function is some("step-end")
  }
}

// Tracks that differ in their property, a time, a value or a printed easing can't share a rule.
pub proof fn only_equal_tracks_share(definition: Definition, a: Track, b: Track, scale: Scale) {
  require definition.shows(a, scale), definition.shows(b, scale)

  claim a.property == b.property and a.stops.size == b.stops.size
  claim every i, stop in a.stops {
    stop.time == b.stops[i].time and stop.value == b.stops[i].value
  }

  claim every i in 0..a.stops.size - 1 {
    match (a.stops[i].easing, b.stops[i].easing) {
      (some(first), some(second)) => first.css() == second.css()
      (none, none) => true
      else => false
    }
  }

  prove every i, keyframe in definition.keyframes { a.stops[i].time == b.stops[i].time } by {
    percent.no_percentage_marks_two_times(
      keyframe.percentage,
      a.stops[i].time,
      b.stops[i].time,
      scale,
    )
  }
}
