// How a property's name can be spelled.
import ./printed { first_keyframe }
import ./steps { move }

test "a name from JavaScript, or with a character beyond ASCII, is refused as it was spelled" {
  name = each("backgroundColor", "zIndex", "animationName", "opacity\u{a0}", "OPACITY\u{a0}")
  expect move(property: " {name} ") fails :bad_property(given) and given == name
}

test "a name is printed in lower case, unless it's a custom one" {
  expect first_keyframe(move(property: "OPACITY")).property == "opacity"
  expect first_keyframe(move(property: "Background-Color")).property == "background-color"
  expect first_keyframe(move(property: "--myColor")).property == "--myColor"
  expect first_keyframe(move(property: "--é")).property == "--é"
}

test "a property in camel case is reported after a bad selector, and before a bad value" {
  expect move("a, b", "zIndex") fails :bad_selector(_)
  expect move("a", "zIndex", from: "0;") fails :bad_property(_)
}

// Returns a name with each mix of capitals and small letters.
fn capitalizations(name: Str) -> List<Text> {
  var found: List<Text> = [""]
  for c in name.chars {
    found = found.flat_map(start => ["{start}{c}", start + "{c}".upper_ascii()])
  }

  found
}

test "a name's case is ignored just if each of its words has its capitals first" {
  name = each("r", "z-index", "opacity", "-moz-tab", "a2z")
  for spelling in capitalizations(name) {
    // In ASCII, capitals sort before small letters.
    words = spelling.split_in(ascii_set("-2"))
    if words.all(word => word.bytes.map(byte => byte >= 'a').is_sorted()) {
      expect first_keyframe(move(property: spelling)).property == name
    } else {
      expect move(property: spelling) fails :bad_property(given) and given == spelling
    }

    expect first_keyframe(move(property: "--{spelling}")).property == "--{spelling}"
  }
}

test "only a custom property can have a character beyond ASCII" (offset: u16, place: u8) {
  c = Char.of(128 + u32(offset)) else '😀'
  var name = "Opacity"
  name.insert(place % 8, "{c}")
  expect move(property: name) fails :bad_property(given) and given == name
  expect first_keyframe(move(property: "--{name}")).property == "--{name}"
}
