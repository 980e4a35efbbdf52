// Writes tracks as a style sheet.
import ./percent { Scale, Total }
import ./track { Stop, Track }

pub type PlayCount = Int where it >= 1
pub type Repeat = times(PlayCount) | forever

pub fn write(tracks: [Track], total: Total, name: Str, repeat: Repeat) -> Text {
  scale = Scale.new(total)
  timing = "{milliseconds(total)}{iteration_count(repeat)} both"

  var names = Map<Text, Text>(), animations = Map<Text, List<Text>>()
  for track in tracks {
    unused_name = "{name}-{names.size + 1}"
    shared_name = names.get_or_insert(keyframes(track, scale), unused_name)
    animations.get_or_insert(track.element, []).push("{shared_name} {timing}")
  }

  definitions = names.map((body, shared_name) => "@keyframes {shared_name} \{\n{body}}\n")

  // Selectors aren't merged into lists, since a browser drops a whole list if it doesn't know one.
  rules = animations.map((element, list) => "{element} \{\n  animation: {list.join(", ")};\n}\n")
  (definitions + rules).join("\n")
}

// Returns the body of a track's @keyframes rule. Each property gets a rule of its own, because a
// keyframe has only one timing function for all of its properties.
fn keyframes(track: Track, scale: Scale) -> Text {
  var body = ""
  for index, stop in track.stops {
    body.add("  {scale.percentage(stop.time)} \{ {track.property}: {stop.value};")
    if track.stops.get(index + 1) is some(next) and timing_function(stop, next) is some(function) {
      body.add(" animation-timing-function: {function};")
    }

    body.add(" }\n")
  }

  body
}

// A hold between equal values needs no timing function. Between others, the value would drift.
fn timing_function(stop: Stop, next: Stop) -> Text? {
  if stop.easing is some(easing) { return easing.css() }
  if stop.value == next.value { none } else { "step-end" }
}

fn milliseconds(duration: Total) -> Text {
  "{duration.ms()}.{(duration.micros() % 1000).zero_pad(3)}ms".without_trailing_zeros()
}

fn iteration_count(repeat: Repeat) -> Text {
  match repeat {
    :times(1) => ""
    :times(count) => " {count}"
    :forever => " infinite"
  }
}
