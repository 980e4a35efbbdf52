// Reads a style sheet back, and says what a browser would show. It uses nothing of the package's.
import decimal
import ./parser
import ./printed { PrintedSheet }

// What a property does from one time to another.
pub type Motion = still(Text) | moving(Segment)
pub data Segment { start: Duration, end: Duration, from: Text, to: Text, easing: Text }

// Percentages are read exactly, in units of their last decimal place.
const places = 16
const hundred_percent = 100 * 10.pow(places)

data Keyframe { percent: Int, property: Text, value: Text, easing: Text? }
pub data Timing { duration: Duration, iterations: Text }
data Animation { name: Text, timing: Timing }

pub type Sheet { definitions: Map<Text, List<Keyframe>>, rules: Map<Text, List<Animation>> }

pub fn Sheet.new(css: Str) -> Sheet {
  var sheet = Sheet { definitions: Map(), rules: Map() }
  PrintedSheet { definitions, rules } = PrintedSheet.new(css)
  for definition in definitions {
    keyframes = definition.keyframes.map(keyframe => read_keyframe(keyframe))
    expect keyframes[0].percent == 0 and keyframes[keyframes.size - 1].percent == hundred_percent
    expect keyframes.all(keyframe => keyframe.property == keyframes[0].property)
    for i in 1..keyframes.size { expect keyframes[i - 1].percent < keyframes[i].percent }
    expect not sheet.definitions.any((other, its) => other == definition.name or its == keyframes)
    sheet.definitions[definition.name] = keyframes
  }

  for rule in rules {
    expect not sheet.rules.has(rule.selector)
    sheet.rules[rule.selector] = parser.split(rule.animation, ',').map(item => read_animation(item))
  }

  played = sheet.rules.values().flat_map(list => list.map(animation => animation.name))
  expect Set.of(played) == Set.of(sheet.definitions.keys())
  sheet
}

fn read_keyframe(keyframe: printed.Keyframe) -> Keyframe {
  percent = read_number(keyframe.percentage, "%", places) else panic("not a percentage")
  Keyframe { percent, property: keyframe.property, value: keyframe.value, easing: keyframe.easing }
}

fn read_animation(item: Str) -> Animation {
  words = item.words().list()
  iterations = match words {
    [_, _, "both"] => "1"
    [_, _, count, "both"] => count
    else => panic("not an animation")
  }

  micros = read_number(words[1], "ms", 3) else panic("not a time")
  Animation { name: words[0], timing: Timing { duration: micros * 1us, iterations } }
}

fn read_number(text: Str, unit: Str, decimals: Int) -> Int? {
  decimal.read(try text.strip_suffix(unit), decimals)
}

fn Animation.time_of(self, keyframe: Keyframe) -> Duration {
  micros = @timing.duration.micros().mul_div(keyframe.percent, hundred_percent, :half_even)
  (micros else panic("not a time")) * 1us
}

pub fn Sheet.timings(self) -> List<Timing> {
  @rules.values().flat_map(list => list.map(animation => animation.timing))
}

// Returns what each of an element's animations is doing to a property just after a time.
pub fn Sheet.motions(self, element: Str, property: Str, time: Duration) -> List<Motion> {
  animations = @rules.get(element) else return []
  var found = List<Motion>()
  for animation in animations {
    keyframes = @definitions.get(animation.name) else panic("an animation isn't defined")
    for i in 1..keyframes.size {
      (first, next) = (keyframes[i - 1], keyframes[i])
      (start, end) = (animation.time_of(first), animation.time_of(next))
      if first.property != property or not (start <= time < end) { continue }

      found.push(motion(Segment {
        start,
        end,
        from: first.value,
        to: next.value,
        easing: first.easing else "ease",
      }))
    }
  }

  found
}

pub fn motion(segment: Segment) -> Motion {
  if segment.from == segment.to or segment.easing == "step-end" {
    :still(segment.from)
  } else {
    :moving(segment)
  }
}
