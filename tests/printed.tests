// Reads a style sheet back as named pieces, and fails the test if it has anything else.
import keyframes { Timeline }
import ./parser { Rule }

pub data Keyframe { percentage: Text, property: Text, value: Text, easing: Text? }
pub data Definition { name: Text, keyframes: List<Keyframe> }
pub data ElementRule { selector: Text, animation: Text }
pub data PrintedSheet { definitions: List<Definition>, rules: List<ElementRule> }

pub fn PrintedSheet.new(css: Str) -> PrintedSheet {
  var sheet = PrintedSheet { definitions: [], rules: [] }
  for rule in parser.rules(css) {
    if rule.prelude.strip_prefix("@keyframes ") is some(name) {
      expect sheet.rules.is_empty()
      keyframes = parser.rules(rule.body).map(inner => read_keyframe(inner))
      sheet.definitions.push(Definition { name, keyframes })
    } else {
      sheet.rules.push(read_element_rule(rule))
    }
  }

  sheet
}

fn read_keyframe(rule: Rule) -> Keyframe {
  declarations = parser.declarations(rule.body)
  [first, ..] = declarations else panic("an empty keyframe")
  easing: Text? = match declarations {
    [_] => none
    [_, second] if second.property == "animation-timing-function" => second.value
    else => panic("not a keyframe")
  }

  Keyframe { percentage: rule.prelude, property: first.property, value: first.value, easing }
}

fn read_element_rule(rule: Rule) -> ElementRule {
  [only] = parser.declarations(rule.body) else panic("not one declaration")
  expect not rule.is_at_rule and rule.body.trim() == "animation: {only.value};"
  ElementRule { selector: rule.prelude, animation: only.value }
}

// Returns the selector that's printed for a timeline's only element.
pub fn selector_of(timeline: Timeline) -> Text {
  [only] = PrintedSheet.new(timeline.css("x")).rules else panic("not one element")
  only.selector
}

// Returns the keyframe at 0% in a timeline's only definition.
pub fn first_keyframe(timeline: Timeline) -> Keyframe {
  [only] = PrintedSheet.new(timeline.css("x")).definitions else panic("not one definition")
  only.keyframes.first() else panic("an empty definition")
}

// Returns each definition's percentages, such as "0% 40% 100%".
pub fn percentages(css: Str) -> List<Text> {
  definitions = PrintedSheet.new(css).definitions
  definitions.map(definition => definition.keyframes.map(keyframe => keyframe.percentage).join(" "))
}

// Returns the stops of the definition with a name, such as "40% 0.5 linear".
pub fn stops(timeline: Timeline, name: Str = "x-1") -> List<Text> {
  definitions = PrintedSheet.new(timeline.css("x")).definitions
  named = definitions.first_where(definition => definition.name == name) else panic("not defined")
  named.keyframes.map(keyframe => {
    start = "{keyframe.percentage} {keyframe.value}"
    if keyframe.easing is some(easing) { "{start} {easing}" } else { start }
  })
}

// Returns each element's rule, such as "#a x-1 900ms both".
pub fn element_rules(css: Str) -> List<Text> {
  PrintedSheet.new(css).rules.map(rule => "{rule.selector} {rule.animation}")
}
