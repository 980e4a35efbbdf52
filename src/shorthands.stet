// The table of CSS's shorthands and older names, which says what each property really sets.
import ./prefix { without_any_prefix }

const boxes: List<Text> = ["margin", "padding", "border", "scroll-margin", "scroll-padding"]
const sides: List<Text> = ["top", "right", "bottom", "left"]
const line_parts: List<Text> = ["width", "style", "color"]
const ends: List<Text> = ["start", "end"]

// Each corner, and the two sides that meet there.
const corners: List<(Text, Text, Text)> = [
  ("top-left", "top", "left"),
  ("top-right", "top", "right"),
  ("bottom-right", "bottom", "right"),
  ("bottom-left", "bottom", "left"),
  ("start-start", "block-start", "inline-start"),
  ("start-end", "block-start", "inline-end"),
  ("end-start", "block-end", "inline-start"),
  ("end-end", "block-end", "inline-end"),
]

// What each shorthand sets, including what it can only reset, as border does border-image. Some of
// those are shorthands in turn. A name only has a prefix here if it needs one to be in the table.
const shorthands: Map<Text, List<Text>> = known_shorthands()

// In that table, this stands for every vendor's prefix.
const any_prefix = "-*-"

const prefixed_names: Set<Text> = Set.of(
  shorthands.entry_list()
    .flat_map(entry => entry.value + [entry.key])
    .filter(name => name.starts_with("-"))
)

// The older names that CSS has kept, each with the property's present name.
const aliases: Map<Text, Text> = Map.of_pairs([
  ("color-adjust", "print-color-adjust"),
  ("font-stretch", "font-width"),
  ("grid-column-gap", "column-gap"),
  ("grid-gap", "gap"),
  ("grid-row-gap", "row-gap"),
  ("page-break-after", "break-after"),
  ("page-break-before", "break-before"),
  ("page-break-inside", "break-inside"),
  ("word-wrap", "overflow-wrap"),
])

// The longhands that each shorthand or alias comes down to.
const expansions: Map<Text, List<Text>> =
  Map.of(shorthands.keys() + aliases.keys(), name => (name, expand(name)))

// Returns what the table calls a property. Two with one name there don't clash, as people change
// both a property and its prefixed form for the sake of older browsers.
pub fn table_name(property: Str) -> Text {
  plain = without_any_prefix(property)
  if plain == property or prefixed_names.has(property) { return property }
  if prefixed_names.has(any_prefix + plain) { any_prefix + plain } else { plain }
}

pub fn longhands(name: Str) -> List<Text> {
  claim result == longhands_of(name)

  expansions.get(name) else return [name]
}

// The same, for claims.
pub spec fn longhands_of(name: Text) -> [Text] {
  opaque

  if expansions.get(name) is some(parts) { parts } else { [name] }
}

fn expand(property: Str) -> List<Text> {
  name: Text = aliases.get(property) else property
  parts = shorthands.get(name) else return [name]

  // allow(may-not-terminate): the table is fixed, and no shorthand in it is a part of itself.
  parts.flat_map(part => expand(part))
}

fn known_shorthands() -> Map<Text, List<Text>> {
  var known = Map<Text, List<Text>>()
  known["inset"] = sides
  known["gap"] = ["row-gap", "column-gap"]
  known["columns"] = ["column-width", "column-count", "column-height"]
  known["flex-flow"] = ["flex-direction", "flex-wrap"]
  known["grid-area"] = ["grid-row", "grid-column"]
  known["contain-intrinsic-size"] = ["contain-intrinsic-width", "contain-intrinsic-height"]
  known["white-space"] = ["white-space-collapse", "text-wrap-mode"]
  known["vertical-align"] = ["alignment-baseline", "baseline-shift", "baseline-source"]
  for part in line_parts {
    known["border-{part}"] = sides.map(side => "border-{side}-{part}")
  }

  for part in ["content", "items", "self"] {
    known["place-{part}"] = ["align-{part}", "justify-{part}"]
  }

  for box in boxes { add_prefixed(edit known, box, sides) }

  for line in sides.map(side => "border-{side}") + ["outline", "column-rule"] {
    add_prefixed(edit known, line, line_parts)
  }

  for axis in ["inline", "block"] {
    add_prefixed(edit known, "inset-{axis}", ends)
    for box in boxes { add_prefixed(edit known, "{box}-{axis}", ends) }

    for end in ends { add_prefixed(edit known, "border-{axis}-{end}", line_parts) }
    for part in line_parts {
      known["border-{axis}-{part}"] = ends.map(end => "border-{axis}-{end}-{part}")
    }
  }

  for (shorthand, suffixes) in [
    ("background", "color image position size repeat origin clip attachment"),
    ("background-position", "x y"),
    ("border-image", "source slice width outset repeat"),
    ("caret", "color animation shape"),
    ("container", "name type"),
    ("flex", "grow shrink basis"),
    ("font", "style variant weight stretch size family"),
    ("font-synthesis", "weight style small-caps position"),
    ("font-variant", "alternates caps east-asian emoji ligatures numeric position"),
    ("grid", "template auto-rows auto-columns auto-flow"),
    ("grid-column", "start end"),
    ("grid-row", "start end"),
    ("grid-template", "rows columns areas"),
    ("interest-delay", "start end"),
    ("list-style", "type position image"),
    ("marker", "start mid end"),
    ("mask", "image position size repeat origin clip mode composite border"),
    ("mask-border", "source slice width outset repeat mode"),
    ("mask-position", "x y"),
    ("offset", "position path distance rotate anchor"),
    ("overflow", "x y"),
    ("overscroll-behavior", "x y"),
    ("position-try", "order fallbacks"),
    ("scroll-timeline", "name axis"),
    ("text-box", "trim edge"),
    ("text-decoration", "line style color thickness"),
    ("text-emphasis", "style color"),
    ("text-wrap", "mode style"),
    ("transition", "property duration timing-function delay behavior"),
    ("view-timeline", "name axis inset"),
    ("-webkit-mask-box-image", "source slice width outset repeat"),
    ("-webkit-text-stroke", "width color"),
    ("-webkit-transform-origin", "x y z"),
  ] {
    known[shorthand] = suffixes.words().map(suffix => "{shorthand}-{suffix}")
  }

  add_part(edit known, "border", "border-image")

  resets =
    "feature-settings kerning language-override optical-sizing size-adjust variation-settings"
  edit font = known.get_or_insert("font", [])
  font.push("line-height")
  font.append(resets.words().map(suffix => "font-{suffix}"))

  add_logical_parts(edit known)
  add_vendors_sides(edit known)
  add_corners(edit known)
  known
}

// Which side a logical property means depends on the page's writing mode, but a shorthand that sets
// every side sets that one too.
fn add_logical_parts(edit known: Map<Text, List<Text>>) {
  with_axes = boxes + ["inset", "overflow", "overscroll-behavior"]
  for axis in ["inline", "block"] {
    for name in with_axes { add_part(edit known, name, "{name}-{axis}") }
    for part in line_parts {
      add_part(edit known, "border-{part}", "border-{axis}-{part}")
    }

    add_part(edit known, "contain-intrinsic-size", "contain-intrinsic-{axis}-size")
  }
}

// These are what browsers called the logical sides before CSS named them.
fn add_vendors_sides(edit known: Map<Text, List<Text>>) {
  for side in ["before", "after", "start", "end"] {
    for box in ["margin", "padding", "border"] {
      add_part(edit known, box, "{any_prefix}{box}-{side}")
    }

    add_prefixed(edit known, "{any_prefix}border-{side}", line_parts)
  }
}

fn add_corners(edit known: Map<Text, List<Text>>) {
  for (corner, first, second) in corners {
    add_part(edit known, "border-radius", "border-{corner}-radius")
    shape = "corner-{corner}-shape"
    add_part(edit known, "corner-shape", shape)
    add_part(edit known, "corner-{first}-shape", shape)
    add_part(edit known, "corner-{second}-shape", shape)
  }

  // No writing mode starts at the bottom, so these always share a corner, which CSS has no name
  // for.
  for side in ["top", "block-start"] { add_part(edit known, "corner-{side}-shape", "a top corner") }
  for side in ["bottom", "block-end"] {
    add_part(edit known, "corner-{side}-shape", "a bottom corner")
  }
}

fn add_part(edit known: Map<Text, List<Text>>, shorthand: Str, part: Str) {
  known.get_or_insert(shorthand, []).push(part)
}

fn add_prefixed(edit known: Map<Text, List<Text>>, shorthand: Str, suffixes: [Text]) {
  known[shorthand] = suffixes.map(suffix => "{shorthand}-{suffix}")
}
