// Finds properties that have different names but set the same thing, such as margin and margin-top.
//
// Every track spans the whole timeline, so of two such tracks on one element, a browser would only
// ever show one. That's so even if their changes are at different times.
import ./problem { Problem }
import ./syntax { vendor_prefixes }
import ./track { Track }

const boxes: List<Text> = ["margin", "padding", "border", "scroll-margin", "scroll-padding"]
const sides: List<Text> = ["top", "right", "bottom", "left"]
const line_parts: List<Text> = ["width", "style", "color"]
const ends: List<Text> = ["start", "end"]

// Each corner, and the two sides that meet there.
const corners: List<(Text, Text, Text)> = [
  ("top-left", "top", "left"),
  ("top-right", "top", "right"),
  ("bottom-right", "bottom", "right"),
  ("bottom-left", "bottom", "left"),
  ("start-start", "block-start", "inline-start"),
  ("start-end", "block-start", "inline-end"),
  ("end-start", "block-end", "inline-start"),
  ("end-end", "block-end", "inline-end"),
]

// What each shorthand sets, including what it can only reset, as border does border-image. Some of
// those are shorthands in turn.
const shorthands: Map<Text, List<Text>> = known_shorthands()

// The older names that CSS has kept, each with the property's present name.
const aliases: Map<Text, Text> = Map.of_pairs([
  ("color-adjust", "print-color-adjust"),
  ("font-stretch", "font-width"),
  ("grid-column-gap", "column-gap"),
  ("grid-gap", "gap"),
  ("grid-row-gap", "row-gap"),
  ("page-break-after", "break-after"),
  ("page-break-before", "break-before"),
  ("page-break-inside", "break-inside"),
  ("word-wrap", "overflow-wrap"),
])

// The longhands that each shorthand or alias comes down to.
const expansions: Map<Text, List<Text>> = known_expansions()

pub fn refuse_clashes(tracks: [Track]) fails Problem {
  claim succeeds == every a in tracks {
    every b in tracks { a.element != b.element or not clash(a.property, b.property) }
  }

  claim succeeds or fails :shorthand_clash(_, _, _)

  refuse_shared_longhands(tracks)
  refuse_clashes_with_all(tracks)
}

fn refuse_shared_longhands(tracks: [Track]) fails Problem {
  claim succeeds == every a in tracks {
    every b in tracks {
      a.element != b.element or not share_a_longhand(a.property, b.property)
    }
  }

  claim succeeds or fails :shorthand_clash(_, _, _)

  var setters = Map<(Text, Text), Text>()
  for index, track in tracks {
    parts = longhands(track.property)
    for count, longhand in parts {
      invariant are_recorded(tracks[..index], setters) and come_from(tracks, setters)
      invariant every part in parts[..count] {
        setters.get((track.element, part)) == track.property
      }

      setter = setters.get_or_insert((track.element, longhand), track.property)
      if setter != track.property { fail :shorthand_clash(track.element, setter, track.property) }
    }
  }
}

// `all` isn't in the table, since it also sets the properties that this package has never heard of.
fn refuse_clashes_with_all(tracks: [Track]) fails Problem {
  claim succeeds == every a in tracks {
    every b in tracks {
      a.element != b.element or a.property != "all" or not is_part_of_all(b.property)
    }
  }

  claim succeeds or fails :shorthand_clash(_, _, _)

  var elements = Set<Text>()
  for index, track in tracks {
    invariant every seen in tracks[..index] { seen.property != "all" or elements.has(seen.element) }
    invariant every element in elements {
      any seen in tracks { seen.element == element and seen.property == "all" }
    }

    if track.property == "all" { elements.add(track.element) }
  }

  for track in tracks {
    if elements.has(track.element) and is_part_of_all(track.property) {
      fail :shorthand_clash(track.element, "all", track.property)
    }
  }
}

fn is_part_of_all(property: Str) -> Bool {
  property is not "all" | "direction" | "unicode-bidi" and not property.starts_with("--")
}

fn longhands(property: Str) -> List<Text> {
  claim result == longhands_of(property)

  expansions.get(property) else return [property]
}

// A prefix carries over to the longhands. So a prefixed name doesn't clash with the plain one, as
// people change both for the sake of older browsers.
fn known_expansions() -> Map<Text, List<Text>> {
  var known = Map<Text, List<Text>>()
  for name in shorthands.keys() + aliases.keys() {
    parts = expand(name)
    for prefix in vendor_prefixes { known[prefix + name] = parts.map(part => prefix + part) }
    known[name] = parts
  }

  known
}

fn expand(property: Str) -> List<Text> {
  name: Text = aliases.get(property) else property
  parts = shorthands.get(name) else return [name]

  // allow(may-not-terminate): the table is fixed, and no shorthand in it is a part of itself.
  parts.flat_map(part => expand(part))
}

fn known_shorthands() -> Map<Text, List<Text>> {
  var known = Map<Text, List<Text>>()
  known["inset"] = sides
  known["gap"] = ["row-gap", "column-gap"]
  known["columns"] = ["column-width", "column-count", "column-height"]
  known["flex-flow"] = ["flex-direction", "flex-wrap"]
  known["grid-area"] = ["grid-row", "grid-column"]
  known["contain-intrinsic-size"] = ["contain-intrinsic-width", "contain-intrinsic-height"]
  known["white-space"] = ["white-space-collapse", "text-wrap-mode"]
  known["vertical-align"] = ["alignment-baseline", "baseline-shift", "baseline-source"]
  for part in line_parts {
    known["border-{part}"] = sides.map(side => "border-{side}-{part}")
  }

  for part in ["content", "items", "self"] {
    known["place-{part}"] = ["align-{part}", "justify-{part}"]
  }

  for box in boxes { add_prefixed(edit known, box, sides) }

  for line in sides.map(side => "border-{side}") + ["outline", "column-rule"] {
    add_prefixed(edit known, line, line_parts)
  }

  for axis in ["inline", "block"] {
    add_prefixed(edit known, "inset-{axis}", ends)
    for box in boxes { add_prefixed(edit known, "{box}-{axis}", ends) }

    for end in ends { add_prefixed(edit known, "border-{axis}-{end}", line_parts) }
    for part in line_parts {
      known["border-{axis}-{part}"] = ends.map(end => "border-{axis}-{end}-{part}")
    }
  }

  for (shorthand, suffixes) in [
    ("background", "color image position size repeat origin clip attachment"),
    ("background-position", "x y"),
    ("border-image", "source slice width outset repeat"),
    ("caret", "color animation shape"),
    ("container", "name type"),
    ("flex", "grow shrink basis"),
    ("font", "style variant weight stretch size family"),
    ("font-synthesis", "weight style small-caps position"),
    ("font-variant", "alternates caps east-asian emoji ligatures numeric position"),
    ("grid", "template auto-rows auto-columns auto-flow"),
    ("grid-column", "start end"),
    ("grid-row", "start end"),
    ("grid-template", "rows columns areas"),
    ("interest-delay", "start end"),
    ("list-style", "type position image"),
    ("marker", "start mid end"),
    ("mask", "image position size repeat origin clip mode composite border"),
    ("mask-border", "source slice width outset repeat mode"),
    ("mask-position", "x y"),
    ("offset", "position path distance rotate anchor"),
    ("overflow", "x y"),
    ("overscroll-behavior", "x y"),
    ("position-try", "order fallbacks"),
    ("scroll-timeline", "name axis"),
    ("text-box", "trim edge"),
    ("text-decoration", "line style color thickness"),
    ("text-emphasis", "style color"),
    ("text-wrap", "mode style"),
    ("transition", "property duration timing-function delay behavior"),
    ("view-timeline", "name axis inset"),
    ("-webkit-text-stroke", "width color"),
  ] {
    known[shorthand] = suffixes.words().map(suffix => "{shorthand}-{suffix}")
  }

  add_part(edit known, "border", "border-image")

  resets =
    "feature-settings kerning language-override optical-sizing size-adjust variation-settings"
  edit font = known.get_or_insert("font", [])
  font.push("line-height")
  font.append(resets.words().map(suffix => "font-{suffix}"))

  add_logical_parts(edit known)
  add_corners(edit known)
  known
}

// Which side a logical property means depends on the page's writing mode, but a shorthand that sets
// every side sets that one too.
fn add_logical_parts(edit known: Map<Text, List<Text>>) {
  with_axes = boxes + ["inset", "overflow", "overscroll-behavior"]
  for axis in ["inline", "block"] {
    for name in with_axes { add_part(edit known, name, "{name}-{axis}") }
    for part in line_parts {
      add_part(edit known, "border-{part}", "border-{axis}-{part}")
    }

    add_part(edit known, "contain-intrinsic-size", "contain-intrinsic-{axis}-size")
  }
}

fn add_corners(edit known: Map<Text, List<Text>>) {
  for (corner, first, second) in corners {
    add_part(edit known, "border-radius", "border-{corner}-radius")
    shape = "corner-{corner}-shape"
    add_part(edit known, "corner-shape", shape)
    add_part(edit known, "corner-{first}-shape", shape)
    add_part(edit known, "corner-{second}-shape", shape)
  }

  // No writing mode starts at the bottom, so these always share a corner, which CSS has no name
  // for.
  for side in ["top", "block-start"] { add_part(edit known, "corner-{side}-shape", "a top corner") }
  for side in ["bottom", "block-end"] {
    add_part(edit known, "corner-{side}-shape", "a bottom corner")
  }
}

fn add_part(edit known: Map<Text, List<Text>>, shorthand: Str, part: Str) {
  known.get_or_insert(shorthand, []).push(part)
}

fn add_prefixed(edit known: Map<Text, List<Text>>, shorthand: Str, suffixes: [Text]) {
  known[shorthand] = suffixes.map(suffix => "{shorthand}-{suffix}")
}

// The claims above are written in these terms.

// Whether two different properties set the same thing, by the table or because the first is `all`.
pub spec fn clash(first: Text, second: Text) -> Bool {
  share_a_longhand(first, second) or (first == "all" and is_part_of_all(second))
}

spec fn share_a_longhand(first: Text, second: Text) -> Bool {
  first != second and any longhand in longhands_of(first) { longhands_of(second).has(longhand) }
}

spec fn longhands_of(property: Text) -> [Text] {
  opaque

  if expansions.get(property) is some(parts) { parts } else { [property] }
}

// Whether each of these tracks is down as the setter of all its longhands.
spec fn are_recorded(tracks: [Track], setters: Map<(Text, Text), Text>) -> Bool {
  every track in tracks {
    every part in longhands_of(track.property) {
      setters.get((track.element, part)) == track.property
    }
  }
}

// Whether each setter is a track that does set that longhand.
spec fn come_from(tracks: [Track], setters: Map<(Text, Text), Text>) -> Bool {
  every key, setter in setters {
    longhands_of(setter).has(key.1)
      and any track in tracks { track.element == key.0 and track.property == setter }
  }
}
