// Finds properties that have different names but set the same thing, such as margin and margin-top.
//
// Every track spans the whole timeline, so of two such tracks on one element, a browser would only
// ever show one. That's so even if their changes are at different times.
import ./prefix { without_any_prefix }
import ./problem { Problem }
import ./shorthands { longhands, longhands_of, table_name }
import ./track { Track }

pub fn refuse_clashes(tracks: [Track]) fails Problem {
  claim succeeds == every a in tracks {
    every b in tracks { a.element != b.element or not clash(a.property, b.property) }
  }

  claim succeeds or fails :shorthand_clash(_, _, _)

  refuse_shared_longhands(tracks)
  refuse_clashes_with_all(tracks)
}

fn refuse_shared_longhands(tracks: [Track]) fails Problem {
  claim succeeds == every a in tracks {
    every b in tracks {
      a.element != b.element or not share_a_longhand(a.property, b.property)
    }
  }

  claim succeeds or fails :shorthand_clash(_, _, _)

  var setters = Map<(Text, Text), Text>()
  for index, track in tracks {
    name = table_name(track.property)
    parts = longhands(name)
    for count, longhand in parts {
      invariant are_recorded(tracks[..index], setters) and come_from(tracks, setters)
      invariant every part in parts[..count] { is_recorded(track, part, setters) }

      setter = setters.get_or_insert((track.element, longhand), track.property)
      if setter != track.property and table_name(setter) != name {
        fail :shorthand_clash(track.element, setter, track.property)
      }
    }
  }
}

// `all` isn't in the table, since it also sets the properties that this package has never heard of.
fn refuse_clashes_with_all(tracks: [Track]) fails Problem {
  claim succeeds == every a in tracks {
    every b in tracks {
      a.element != b.element or not sets_as_all(a.property, b.property)
    }
  }

  claim succeeds or fails :shorthand_clash(_, _, _)

  var setters = Map<Text, Text>()
  for index, track in tracks {
    invariant every seen in tracks[..index] {
      (not is_all(seen.property) or setters.has(seen.element))
        and (seen.property != "all" or setters.get(seen.element) == "all")
    }

    invariant every element, setter in setters {
      is_all(setter) and any seen in tracks { seen.element == element and seen.property == setter }
    }

    // The plain form sets all that a prefixed one does, so it's the one to keep.
    if is_all(track.property) and setters.get(track.element) != "all" {
      setters[track.element] = track.property
    }
  }

  for track in tracks {
    if setters.get(track.element) is some(setter) and sets_as_all(setter, track.property) {
      fail :shorthand_clash(track.element, setter, track.property)
    }
  }
}

// Whether the first property is a form of `all` that sets the second. Plain `all` only spares
// `direction` and `unicode-bidi` under those very names.
fn sets_as_all(first: Str, second: Str) -> Bool {
  name = if first == "all" { second } else { without_any_prefix(second) }
  is_all(first)
    and not is_all(second)
    and name is not "direction" | "unicode-bidi"
    and not second.starts_with("--")
}

fn is_all(property: Str) -> Bool { without_any_prefix(property) == "all" }

// The claims above are written in these terms.

// Whether two different properties set the same thing, by the table or because the first is `all`.
pub spec fn clash(first: Text, second: Text) -> Bool {
  share_a_longhand(first, second) or sets_as_all(first, second)
}

spec fn share_a_longhand(first: Text, second: Text) -> Bool {
  (a, b) = (table_name(first), table_name(second))
  a != b and any longhand in longhands_of(a) { longhands_of(b).has(longhand) }
}

// Whether each of these tracks is down as the setter of all its longhands.
spec fn are_recorded(tracks: [Track], setters: Map<(Text, Text), Text>) -> Bool {
  every track in tracks {
    every part in longhands_of(table_name(track.property)) { is_recorded(track, part, setters) }
  }
}

// Another form of a track's property can stand in for it.
spec fn is_recorded(track: Track, longhand: Text, setters: Map<(Text, Text), Text>) -> Bool {
  setters.get((track.element, longhand)) is some(setter)
    and table_name(setter) == table_name(track.property)
}

// Whether each setter is a track that does set that longhand.
spec fn come_from(tracks: [Track], setters: Map<(Text, Text), Text>) -> Bool {
  every key, setter in setters {
    longhands_of(table_name(setter)).has(key.1)
      and any track in tracks { track.element == key.0 and track.property == setter }
  }
}
