// Checks each piece of text that a caller gives to `change`. Each function trims its piece, and
// then either returns it as the style sheet will spell it, or refuses it.
import ./problem { Problem }
import ./syntax {
  canonical_property, canonical_selector, is_animation_property, is_camel_case, is_custom_property,
  is_identifier, is_selector, is_self_contained,
}

pub fn checked_selector(given: Str) -> Text fails Problem {
  spec spelling = canonical_selector(given.trim())

  claim succeeds == is_selector(spelling)
  claim if succeeds { result == spelling }

  trimmed = given.trim()
  selector = canonical_selector(trimmed)
  if not is_selector(selector) { fail :bad_selector(trimmed) }

  selector
}

pub fn checked_property(given: Str) -> Text fails Problem {
  spec name = given.trim()
  spec spelling = canonical_property(name)

  claim succeeds
    == ((is_custom_property(name) or (name.is_ascii() and not is_camel_case(name)))
      and is_identifier(spelling)
      and not is_animation_property(spelling))
  claim if succeeds { result == spelling }

  // None of CSS's own names looks like this, so a browser would silently ignore it. It's quoted
  // with its capitals, since in lower case the mistake might not show.
  trimmed = given.trim()
  if not is_custom_property(trimmed) and (is_camel_case(trimmed) or not trimmed.is_ascii()) {
    fail :bad_property(trimmed)
  }

  // A keyframe ignores the properties of the animation itself, apart from its timing function,
  // which would replace a change's easing.
  property = canonical_property(trimmed)
  if not is_identifier(property) or is_animation_property(property) { fail :bad_property(property) }

  property
}

pub fn checked_value(given: Str) -> Text fails Problem {
  claim succeeds == is_self_contained(given.trim())
  claim if succeeds { result == given.trim() }

  value = given.trim()
  if not is_self_contained(value) { fail :bad_value(value) }

  value
}
