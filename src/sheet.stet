// Writes tracks as a style sheet.
import ./definition { Definition, Keyframe }
import ./percent { Scale, Total }
import ./track { Track }

pub type PlayCount = Int where it >= 1
pub type Repeat = times(PlayCount) | forever

pub fn write(tracks: [Track], total: Total, name: Str, repeat: Repeat) -> Text {
  proved require every track in tracks {
    every stop in track.stops { 0s <= stop.time <= total }
  }

  scale = Scale.new(total)
  timing = "{milliseconds(total)}{iteration_count(repeat)} both"

  var names = Map<Definition, Text>(), animations = Map<Text, List<Text>>()
  for track in tracks {
    unused_name = "{name}-{names.size + 1}"
    shared_name =
      names.get_or_insert(Definition.new(track.property, track.stops, scale), unused_name)
    animations.get_or_insert(track.element, []).push("{shared_name} {timing}")
  }

  definitions =
    names.map((definition, shared_name) => "@keyframes {shared_name} \{\n{body(definition)}}\n")

  // Selectors aren't merged into lists, since a browser drops a whole list if it doesn't know one.
  rules = animations.map((element, list) => "{element} \{\n  animation: {list.join(", ")};\n}\n")
  (definitions + rules).join("\n")
}

fn body(definition: Definition) -> Text {
  var text = ""
  for keyframe in definition.keyframes {
    text.add("  {keyframe.percentage} \{ {definition.property}: {keyframe.value};")
    if keyframe.timing_function is some(function) {
      text.add(" animation-timing-function: {function};")
    }

    text.add(" }\n")
  }

  text
}

fn milliseconds(duration: Total) -> Text {
  "{duration.ms()}.{(duration.micros() % 1000).zero_pad(3)}ms".without_trailing_zeros()
}

fn iteration_count(repeat: Repeat) -> Text {
  match repeat {
    :times(1) => ""
    :times(count) => " {count}"
    :forever => " infinite"
  }
}
