// Lays tracks out as a style sheet, in which identical ones share a definition.
import ./containment { is_one_word, stays_in_place }
import ./definition { Definition }
import ./numeral
import ./percent { Scale, Total }
import ./track { Track }

pub data Sheet {
  definitions: List<Definition>,
  chosen: List<Size>,            // The index of each track's definition.
  rules: Map<Text, List<Size>>,  // The indexes of the definitions that each element plays.
  milliseconds: Text,
}

pub fn Sheet.new(tracks: [Track], total: Total, decimals: Int?) -> Sheet {
  require (decimals else 0) >= 0
  proved require every track in tracks {
    every stop in track.stops { 0s <= stop.time <= total }
  }

  claim result.plays(tracks, total, decimals)
  claim if (every track in tracks { track.is_contained() }) { result.is_contained() }

  scale = if decimals is some(wanted) {
    Scale.shortened(total, wanted, tracks.flat_map(track => track.stops.map(stop => stop.time)))
  } else {
    Scale.new(total)
  }

  (definitions, chosen) = share_definitions(tracks, scale)
  proof values_stay_contained(definitions, chosen, tracks, scale)
  rules = list_by_element(tracks, chosen)
  Sheet { definitions, chosen, rules, milliseconds: numeral.write(total.micros(), 3) }
}

// Returns the distinct definitions in the order that they're first needed, and the index of each
// track's.
fn share_definitions(tracks: [Track], scale: Scale) -> (List<Definition>, List<Size>) {
  proved require every track in tracks {
    every stop in track.stops { scale.covers(stop.time) }
  }

  claim define(result.0, result.1, tracks, scale)
  claim share(result.1, tracks)

  var indexes = Map<Definition, Size>(), chosen = List<Size>()
  for track in tracks {
    invariant every i, entry in indexes.entry_list() { entry.value == i and chosen.has(i) }

    invariant every i, index in chosen {
      indexes.get(Definition.new(tracks[i].property, tracks[i].stops, scale)) == index
    }

    unused = indexes.size
    chosen.push(indexes.get_or_insert(Definition.new(track.property, track.stops, scale), unused))
  }

  // `keys()` would copy every keyframe.
  spec keys = indexes.keys()
  var definitions = List<Definition>()
  for (definition, _) in take indexes.into_list() { definitions.push(definition) }
  prove identical(definitions, keys)

  (definitions, chosen)
}

fn list_by_element(tracks: [Track], chosen: [Size]) -> Map<Text, List<Size>> {
  require chosen.size == tracks.size

  claim assign(result, chosen, tracks)

  var rules = Map<Text, List<Size>>()
  for i, track in tracks {
    invariant every seen in tracks[..i] { rules.has(seen.element) }
    invariant every element, indexes in rules {
      indexes.size > 0 and indexes == played_by(element, chosen, tracks[..i])
    }

    rules.get_or_insert(track.element, []).push(chosen[i])
  }

  rules
}

// The claims above are written in these terms.

pub spec fn Sheet.plays(self, tracks: [Track], total: Duration, decimals: Int?) -> Bool {
  times = tracks.flat_map(track => track.stops.map(stop => stop.time))
  (any scale: Scale {
    scale.is_for(total, decimals, times) and define(@definitions, @chosen, tracks, scale)
  })
    and share(@chosen, tracks)
    and assign(@rules, @chosen, tracks)
    and numeral.is_numeral(@milliseconds)
    and numeral.numerator(@milliseconds) * 1000
      == total.micros() * numeral.denominator(@milliseconds)
}

// Whether each of the caller's selectors, properties and values stays where it's printed.
pub spec fn Sheet.is_contained(self) -> Bool {
  (every element, _ in @rules { stays_in_place(element) }) and every definition in @definitions {
    is_one_word(definition.property)
      and every keyframe in definition.keyframes { stays_in_place(keyframe.value) }
  }
}

// Whether each track has a definition that shows it, and there are no others.
spec fn define(definitions: [Definition], chosen: [Size], tracks: [Track], scale: Scale) -> Bool {
  chosen.size == tracks.size
    and (every index in 0..definitions.size { chosen.has(index) })
    and every i, index in chosen {
      0 <= index < definitions.size and definitions[index].shows(tracks[i], scale)
    }
}

// Whether identical tracks have the same definition.
spec fn share(chosen: [Size], tracks: [Track]) -> Bool {
  chosen.size == tracks.size and every i, a in tracks {
    every j, b in tracks {
      if a.property == b.property and identical(a.stops, b.stops) { chosen[i] == chosen[j] }
    }
  }
}

// Whether just the elements that have tracks have rules, and each lists just its own tracks, once.
spec fn assign(rules: Map<Text, List<Size>>, chosen: [Size], tracks: [Track]) -> Bool {
  chosen.size == tracks.size
    and (every track in tracks { rules.has(track.element) })
    and every element, indexes in rules {
      indexes.size > 0 and indexes == played_by(element, chosen, tracks)
    }
}

spec fn played_by(element: Text, chosen: [Size], tracks: [Track]) -> [Size] {
  require chosen.size >= tracks.size

  claim result.size == 0 or any track in tracks { track.element == element }

  last = tracks.last() else return []
  earlier = played_by(element, chosen, tracks[..tracks.size - 1])
  if last.element == element { earlier + [chosen[tracks.size - 1]] } else { earlier }
}

proof fn values_stay_contained(
  definitions: [Definition],
  chosen: [Size],
  tracks: [Track],
  scale: Scale,
) {
  require define(definitions, chosen, tracks, scale)

  claim if (every track in tracks { track.is_contained() }) {
    every definition in definitions {
      every keyframe in definition.keyframes { stays_in_place(keyframe.value) }
    }
  }
}
