// Prints a sheet as CSS.
import ./definition { Definition, Keyframe }
import ./sheet { Sheet }

pub type PlayCount = Int where it >= 1
pub type Repeat = times(PlayCount) | forever

pub fn print(sheet: Sheet, name: Str, repeat: Repeat) -> Text {
  claim result == sheet_text(sheet, name, repeat)

  var css = ""
  for index, definition in sheet.definitions {
    invariant css == definitions_text(sheet.definitions[..index], name)

    css.add("@keyframes {name}-{index + 1} \{\n")
    add_keyframes(edit css, definition)
    css.add("}\n\n")
  }

  // Selectors aren't merged into lists, since a browser drops a whole list if it doesn't know one.
  timing = "{sheet.milliseconds}ms{iteration_count(repeat)} both"
  prove timing == timing_text(sheet, repeat)
  rules = sheet.rules.map((element, indexes) => rule(element, indexes, name, timing))
  css.add(rules.join("\n"))
  css
}

fn add_keyframes(edit css: Text, definition: Definition) {
  claim css == old css + keyframes_text(definition.property, definition.keyframes)

  for keyframe in definition.keyframes { add_keyframe(edit css, definition.property, keyframe) }
}

fn add_keyframe(edit css: Text, property: Str, keyframe: Keyframe) {
  claim css == old css + keyframe_text(property, keyframe)

  css.add("  {keyframe.percentage} \{ {property}: {keyframe.value};")
  if keyframe.timing_function is some(function) {
    css.add(" animation-timing-function: {function};")
  }

  css.add(" }\n")
}

fn rule(element: Str, indexes: [Size], name: Str, timing: Str) -> Text {
  claim result == rule_text(element, indexes, name, timing)

  animations = indexes.map(index => "{name}-{index + 1} {timing}")
  "{element} \{\n  animation: {animations.join(", ")};\n}\n"
}

fn iteration_count(repeat: Repeat) -> Text {
  match repeat {
    :times(1) => ""
    :times(count) => " {count}"
    :forever => " infinite"
  }
}

// The format. It has each of a sheet's definitions and rules once, and one timing for them all.

pub spec fn sheet_text(sheet: Sheet, name: [u8], repeat: Repeat) -> [u8] {
  opaque

  timing = timing_text(sheet, repeat)
  rules = sheet.rules.entry_list().map(entry => rule_text(entry.key, entry.value, name, timing))
  definitions_text(sheet.definitions, name) + rules.join("\n")
}

spec fn definitions_text(definitions: [Definition], name: [u8]) -> [u8] {
  last = definitions.last() else return ""
  earlier = definitions[..definitions.size - 1]
  heading = "@keyframes " + name_text(name, earlier.size) + " \{\n"
  definitions_text(earlier, name)
    + heading
    + keyframes_text(last.property, last.keyframes)
    + "}\n\n"
}

spec fn keyframes_text(property: [u8], keyframes: [Keyframe]) -> [u8] {
  keyframes.flat_map(keyframe => keyframe_text(property, keyframe))
}

spec fn keyframe_text(property: [u8], keyframe: Keyframe) -> [u8] {
  opaque

  start = "  " + keyframe.percentage + " \{ " + property + ": " + keyframe.value + ";"
  function = keyframe.timing_function else return start + " }\n"
  start + " animation-timing-function: " + function + "; }\n"
}

spec fn rule_text(element: [u8], indexes: [Size], name: [u8], timing: [u8]) -> [u8] {
  opaque

  animations = indexes.map(index => name_text(name, index) + " " + timing)
  element + " \{\n  animation: " + animations.join(", ") + ";\n}\n"
}

spec fn timing_text(sheet: Sheet, repeat: Repeat) -> [u8] {
  match repeat {
    :times(1) => sheet.milliseconds + "ms both"
    :times(count) => sheet.milliseconds + "ms " + signed_decimal(count) + " both"
    :forever => sheet.milliseconds + "ms infinite both"
  }
}

spec fn name_text(name: [u8], index: Int) -> [u8] { name + "-" + signed_decimal(index + 1) }

// If two did, a browser would play the later one for both.
pub proof fn no_two_definitions_have_one_name(name: Str, first: Int, second: Int) {
  require first != second

  claim name_text(name, first) != name_text(name, second)
}
