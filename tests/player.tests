// Reads a style sheet back, and says what a browser would show. It uses nothing of the package's.

// What a property does from one time to another.
pub type Motion = still(Text) | moving(Segment)
pub data Segment { start: Duration, end: Duration, from: Text, to: Text, easing: Text }

data Keyframe { percent: F64, property: Text, value: Text, easing: Text }
data Animation { name: Text, duration: Duration }

pub type Sheet { definitions: Map<Text, List<Keyframe>>, rules: Map<Text, List<Animation>> }

pub fn Sheet.new(css: Str) -> Sheet {
  var sheet = Sheet { definitions: Map(), rules: Map() }
  if css.is_empty() { return sheet }

  for block in css.split_text("\n\n") {
    lines = block.lines()
    heading = lines[0].trim_suffix(` {`)
    if heading.strip_prefix("@keyframes ") is some(name) {
      keyframes = lines[1..lines.size - 1].map(line => read_keyframe(line))
      expect keyframes[0].percent == 0.0 and keyframes[keyframes.size - 1].percent == 100.0
      for i in 1..keyframes.size { expect keyframes[i - 1].percent < keyframes[i].percent }
      expect not sheet.definitions.any((other, its) => other == name or its == keyframes)
      sheet.definitions[name] = keyframes
    } else {
      expect not sheet.rules.has(heading)
      list = lines[1].trim_prefix("  animation: ").trim_suffix(";")
      sheet.rules[heading] = list.split(',').map(item => read_animation(item))
    }
  }

  sheet
}

fn read_keyframe(line: Str) -> Keyframe {
  words = line.words().map(word => copy word.trim_chars(punctuation))
  easing: Text = if words[4] == "animation-timing-function" { words[5] } else { "ease" }
  percent = words[0].to_float() else panic("not a percentage")
  Keyframe { percent, property: words[2], value: words[3], easing }
}

const punctuation = ascii_set("%:;")

fn read_animation(item: Str) -> Animation {
  [name, time, "both"] = item.words().list() else panic("not an animation")
  ms = time.trim_suffix("ms").to_float() else panic("not a time")
  Animation { name, duration: nearest_duration(ms * 1000.0) }
}

fn nearest_duration(micros: F64) -> Duration {
  (micros.round().to_int() else panic("not a time")) * 1us
}

pub fn Sheet.durations(self) -> List<Duration> {
  @rules.values().flat_map(list => list.map(animation => animation.duration))
}

// Returns what each of an element's animations is doing to a property just after a time.
pub fn Sheet.motions(self, element: Str, property: Str, time: Duration) -> List<Motion> {
  animations = @rules.get(element) else return []
  var found = List<Motion>()
  for animation in animations {
    keyframes = @definitions.get(animation.name) else panic("an animation isn't defined")
    for i in 1..keyframes.size {
      (first, next) = (keyframes[i - 1], keyframes[i])
      start = nearest_duration(first.percent / 100.0 * F64(animation.duration.micros()))
      end = nearest_duration(next.percent / 100.0 * F64(animation.duration.micros()))
      if first.property != property or not (start <= time < end) { continue }

      found.push(motion(Segment {
        start,
        end,
        from: first.value,
        to: next.value,
        easing: first.easing,
      }))
    }
  }

  found
}

pub fn motion(segment: Segment) -> Motion {
  if segment.from == segment.to or segment.easing == "step-end" {
    :still(segment.from)
  } else {
    :moving(segment)
  }
}
