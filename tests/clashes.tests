// Tries pairs of properties on one element, to see that just those that set one thing are refused.
import keyframes { Place, Timeline, parallel, sequence }
import ./steps { move }

// Returns a change to each of these properties of #a.
fn moves(properties: [Text]) -> List<Timeline> { properties.map(name => move(property: name)) }

fn is_refused(first: Str, second: Str) -> Bool {
  timeline = parallel([move(property: first), move(property: second, from: "2px", to: "3px")])
  _ = timeline.tracks() catch problem {
    expect if first == second {
      problem is :overlap(_)
    } else {
      problem is :shorthand_clash(_, _, _)
    }

    return true
  }

  false
}

test "a shorthand can't share an element with anything else that sets one of its parts" {
  for (first, second) in [
    ("margin", "margin-left"),
    ("top", "inset"),
    ("border-top", "border-color"),
    ("border-radius", "border-top-left-radius"),
    ("background", "background-position-x"),
    ("padding-inline", "padding-inline-end"),
    ("font", "line-height"),
    ("all", "opacity"),
    ("ALL", "margin"),
    ("border", "border-image"),
    ("border", "border-image-width"),
    ("font", "font-size-adjust"),
    ("font", "font-variant-caps"),
    ("mask", "mask-border-slice"),
    ("scroll-margin-block", "scroll-margin-block-end"),
    ("white-space", "text-wrap"),
    ("corner-shape", "corner-top-left-shape"),
  ] {
    expect sequence(moves([first, second])).css("x") fails :shorthand_clash("#a", _, _)
    expect sequence(moves([second, first])).css("x") fails :shorthand_clash("#a", _, _)
    expect sequence([move("#a", first), move("#b", second)]).css("x") succeeds
  }
}

test "a logical side, an older name or a vendor's prefix doesn't hide a clash" {
  (first, second) = each(
    ("margin", "margin-inline-start"),
    ("gap", "grid-gap"),
    ("-webkit-mask", "-webkit-mask-size"),
  )

  expect parallel(moves([first, second])).css("x") fails :shorthand_clash("#a", a, b)
    and a == first
    and b == second
}

test "properties that only look related don't clash" {
  for (first, second) in [
    ("margin-top", "margin-left"),
    ("transform", "transform-origin"),
    ("border", "border-radius"),
    ("border-width", "border-color"),
    ("outline", "outline-offset"),
    ("border-top", "border-image"),
    ("font", "font-palette"),
    ("all", "--x"),
    ("all", "direction"),
    ("all", "unicode-bidi"),
  ] {
    expect parallel(moves([first, second])).css("x") succeeds
  }
}

// The sides of a box, as bits.
const top = 1
const right = 2
const bottom = 4
const left = 8

// The sides at which a writing mode and a direction start the block and the line.
data Flow { block_start: Int, inline_start: Int }

const flows: List<Flow> = [
  Flow { block_start: top, inline_start: left },
  Flow { block_start: top, inline_start: right },
  Flow { block_start: right, inline_start: top },
  Flow { block_start: right, inline_start: bottom },
  Flow { block_start: left, inline_start: top },
  Flow { block_start: left, inline_start: bottom },
]

fn opposite(side: Int) -> Int {
  if side < bottom { side * 4 } else { side / 4 }
}

// Returns what each property of a box sets in a flow, as pairs of a quantity and the place that has
// it. A place is a side, or the two sides of a corner or an axis.
fn box_properties(flow: Flow) -> Map<Text, List<(Text, Int)>> {
  (before, after) = (flow.block_start, opposite(flow.block_start))
  (start, end) = (flow.inline_start, opposite(flow.inline_start))
  sides: List<(Text, List<Int>)> = [
    ("", [top, right, bottom, left]),
    ("-top", [top]),
    ("-right", [right]),
    ("-bottom", [bottom]),
    ("-left", [left]),
    ("-block", [before, after]),
    ("-block-start", [before]),
    ("-block-end", [after]),
    ("-inline", [start, end]),
    ("-inline-start", [start]),
    ("-inline-end", [end]),
  ]

  every_corner: List<Int> = [top | left, top | right, bottom | left, bottom | right]
  corners: List<(Text, List<Int>)> = [
    ("", every_corner),
    ("-top-left", [top | left]),
    ("-top-right", [top | right]),
    ("-bottom-left", [bottom | left]),
    ("-bottom-right", [bottom | right]),
    ("-start-start", [before | start]),
    ("-start-end", [before | end]),
    ("-end-start", [after | start]),
    ("-end-end", [after | end]),
  ]

  axes: List<(Text, Text, List<Int>)> = [
    ("", "size", [left | right, top | bottom]),
    ("-x", "width", [left | right]),
    ("-y", "height", [top | bottom]),
    ("-block", "block-size", [before | after]),
    ("-inline", "inline-size", [start | end]),
  ]

  var found = Map<Text, List<(Text, Int)>>()
  for (side, places) in sides {
    for box in ["margin", "padding", "scroll-margin", "scroll-padding"] {
      record(edit found, "{box}{side}", box, places)
    }

    inset: Text = if side is "-top" | "-right" | "-bottom" | "-left" {
      side[1..]
    } else {
      "inset{side}"
    }

    record(edit found, inset, "inset", places)
    for part in ["width", "style", "color"] {
      record(edit found, "border{side}", part, places)
      record(edit found, "border{side}-{part}", part, places)
    }
  }

  for (corner, places) in corners {
    record(edit found, "border{corner}-radius", "radius", places)
    record(edit found, "corner{corner}-shape", "shape", places)
  }

  for (side, places) in sides {
    [place] = places else continue
    record(edit found, "corner{side}-shape", "shape", every_corner.filter(at => (at & place) != 0))
  }

  for (axis, size, places) in axes {
    record(edit found, "overflow{axis}", "overflow", places)
    record(edit found, "overscroll-behavior{axis}", "overscroll", places)
    record(edit found, "contain-intrinsic-{size}", "size", places)
  }

  found
}

fn record(edit found: Map<Text, List<(Text, Int)>>, property: Str, quantity: Str, places: [Int]) {
  for place in places { found.get_or_insert(property, []).push((quantity, place)) }
}

test "two properties of a box are refused just if they meet in every writing mode" {
  boxes = flows.map(flow => box_properties(flow))
  names = boxes[0].keys()
  for first in names {
    meeting = names.filter(second => boxes.all(box => box[first].any(set => box[second].has(set))))
    expect (first, names.filter(second => is_refused(first, second))) == (first, meeting)
  }
}

// The other properties whose names start with another's. Each line has one, and then the endings
// that CSS adds to it, whether or not they name its parts.
const families = """
  background attachment blend-mode clip color image origin position position-x position-y repeat
  background size
  border collapse image image-outset image-repeat image-slice image-source image-width spacing
  caret animation color shape
  clip path rule
  color interpolation interpolation-filters scheme
  column-rule color style width
  contain intrinsic-size
  container name type
  content visibility
  fill opacity rule
  flex basis direction flow grow shrink wrap
  font family feature-settings kerning language-override optical-sizing palette size size-adjust
  font stretch style synthesis variant variation-settings weight
  font-synthesis position small-caps style weight
  font-variant alternates caps east-asian emoji ligatures numeric position
  grid area auto-columns auto-flow auto-rows column row template template-areas template-columns
  grid template-rows
  grid-column end start
  grid-row end start
  interest-delay end start
  list-style image position type
  marker end mid start
  mask border border-mode border-outset border-repeat border-slice border-source border-width clip
  mask composite image mode origin position position-x position-y repeat size type
  offset anchor distance path position rotate
  outline color offset style width
  overflow anchor clip-margin wrap
  perspective origin
  position anchor area try visibility
  position-try fallbacks order
  scroll-timeline axis name
  stroke dasharray dashoffset linecap linejoin miterlimit opacity width
  text-box edge trim
  text-decoration color line skip-ink style thickness
  text-emphasis color position style
  text-wrap mode style
  transform box origin style
  transition behavior delay duration property timing-function
  view-timeline axis inset name
  white-space collapse
  -webkit-text-stroke color width
  """

// These have longer namesakes, but aren't shorthands.
const plain = """
  clip color color-interpolation contain content fill font-size perspective position stroke
  transform
  """

// These start with a shorthand's name, but it doesn't set them or their own parts.
const independent = """
  background-blend-mode border-collapse border-spacing flex-direction flex-flow flex-wrap
  font-palette font-synthesis grid-area grid-column grid-row mask-type outline-offset
  overflow-anchor overflow-clip-margin overflow-wrap text-decoration-skip-ink text-emphasis-position
  """

fn is_independent(name: Str, shorthand: Str) -> Bool {
  independent.words().any(other => other != shorthand and name.starts_with(other))
}

fn family_members() -> List<Text> {
  var found = Set<Text>()
  for line in families.lines() {
    words = line.words().list()
    found.add(words[0])
    for ending in words[1..] { found.add("{words[0]}-{ending}") }
  }

  found.keys()
}

test "a name that extends another is a part of it, unless CSS says otherwise" {
  names = family_members()
  for short in names {
    longer = names.filter(name => name.starts_with("{short}-"))
    parts = longer.filter(name => not plain.words().has(short) and not is_independent(name, short))
    expect longer.filter(name => is_refused(short, name)) == parts
  }
}

test "a shorthand clashes with its parts that aren't named after it" {
  for (shorthand, parts) in [
    ("columns", "column-count column-height column-width"),
    ("flex-flow", "flex-direction flex-wrap"),
    ("font", "line-height"),
    ("gap", "column-gap row-gap"),
    ("grid-area", "grid-column-end grid-column-start grid-row-end grid-row-start"),
    ("place-content", "align-content justify-content"),
    ("place-items", "align-items justify-items"),
    ("place-self", "align-self justify-self"),
    ("vertical-align", "alignment-baseline baseline-shift baseline-source"),
    ("white-space", "text-wrap-mode"),
  ] {
    expect parts.words().filter(part => not is_refused(shorthand, part)) == []
  }
}

const renamed: List<(Text, Text)> = [
  ("color-adjust", "print-color-adjust"),
  ("font-stretch", "font-width"),
  ("grid-column-gap", "column-gap"),
  ("grid-gap", "gap"),
  ("grid-row-gap", "row-gap"),
  ("page-break-after", "break-after"),
  ("page-break-before", "break-before"),
  ("page-break-inside", "break-inside"),
  ("word-wrap", "overflow-wrap"),
]

fn all_names() -> List<Text> {
  box_properties(flows[0]).keys()
    + family_members()
    + renamed.map(pair => pair.0)
    + renamed.map(pair => pair.1)
}

test "it makes no difference which of its names a property is called by" {
  names = all_names()
  for (older, newer) in renamed {
    expect names.filter(name => is_refused(older, name))
      == names.filter(name => is_refused(newer, name))
  }
}

const prefixes: List<Text> = ["-webkit-", "-moz-", "-ms-", "-o-"]

test "properties with one vendor's prefix clash just as they do without it" {
  names = family_members() + ["border-radius", "border-top-left-radius", "columns", "column-count"]
  for first in names {
    clashing = names.filter(second => is_refused(first, second))
    for prefix in prefixes {
      expect names.filter(second => is_refused(prefix + first, prefix + second)) == clashing
    }
  }
}

test "plain or with one of four prefixes, just the animation's own properties can't be changed" {
  for prefix in prefixes + [""] {
    for name in all_names() { expect move(property: prefix + name) succeeds }
    for ending in ["", "-composition", "-delay", "-duration", "-name", "-timing-function"] {
      expect move(property: "{prefix}animation{ending}") fails :bad_property(_)
    }
  }
}

test "a prefix doesn't hide a shorthand's clash" {
  (first, second) = each(
    ("-webkit-mask", "mask-position"),
    ("mask", "-webkit-mask-position"),
    ("-webkit-flex", "-ms-flex-grow"),
    ("-webkit-mask-box-image", "-webkit-mask-box-image-slice"),
    ("-webkit-transform-origin", "-webkit-transform-origin-x"),
    ("-moz-border-start", "-moz-border-start-color"),
    ("margin", "-webkit-margin-start"),
  )

  expect is_refused(first, second) and is_refused(second, first)
}

test "a property's prefixed form is accepted, as are pairs that depend on a writing mode or a draft" {
  (first, second) = each(
    ("mask", "-webkit-mask"),
    ("transform", "-webkit-transform"),
    ("-webkit-mask-size", "mask-position"),
    ("width", "inline-size"),
    ("margin-left", "-webkit-margin-start"),
    ("text-align", "text-align-last"),
    ("columns", "column-wrap"),
    ("line-clamp", "max-lines"),
    ("rule", "column-rule"),
    ("row-rule", "row-rule-color"),
  )

  expect not is_refused(first, second) and not is_refused(second, first)
}

const any_prefixes: List<Text> = prefixes + ["-epub-"]

test "properties with any prefixes clash just as they do without them" {
  names = Set.of(all_names().filter(name => not name.starts_with("-")) + ["all"]).keys()
  choices = any_prefixes + [""]
  pairs = choices.flat_map(a => choices.map(b => (a, b)))
  for index, first in names {
    others = names.filter(name => name != first)
    clashing = others.filter(second => is_refused(first, second))
    for turn, (a, b) in pairs {
      expect a == b or not is_refused(a + first, b + first)

      // Most names don't clash, so the pairs of prefixes take turns to be tried on all of them.
      tried = if turn == index % pairs.size { others } else { clashing }
      expect (a + first, b, tried.filter(second => is_refused(a + first, b + second)))
        == (a + first, b, clashing)
    }
  }
}

// The properties that only exist with a prefix, and the boxes that they belong to.
fn vendors_names() -> List<Text> {
  var names: List<Text> = ["margin", "padding", "border"]
  for side in ["before", "after", "start", "end"] {
    names.append(["margin-{side}", "padding-{side}"])
    for part in ["", "-width", "-style", "-color"] { names.push("border-{side}{part}") }
  }

  names
}

test "a prefixed side clashes with just its box and its own parts" {
  names = vendors_names()
  (a, b) = (each(any_prefixes + [""]), each(any_prefixes + [""]))
  for short in names {
    exists = a != "" or not short.contains("-")
    longer = names.filter(name => name != short and name.size >= short.size)
    expect longer.filter(name => is_refused(a + short, b + name))
      == longer.filter(name => exists and b != "" and name.starts_with("{short}-"))
  }
}

test "WebKit's own shorthands clash with their parts, which don't clash with each other" {
  (shorthand, endings) = each(
    ("mask-box-image", "outset repeat slice source width"),
    ("text-stroke", "color width"),
    ("transform-origin", "x y z"),
  )

  parts = endings.words().map(ending => "{shorthand}-{ending}")
  for part in parts {
    expect is_refused("-webkit-{shorthand}", "-webkit-{part}") and not is_refused(shorthand, part)
    expect parts.filter(other => is_refused("-webkit-{part}", "-webkit-{other}")) == [part]
  }
}

test "three properties are refused just if two of them clash, and the message names such a pair" {
  names = "mask -webkit-mask -o-mask-size all -moz-all direction -o-direction --x".words().list()
  for a in names {
    for b in names.filter(name => name != a) {
      for c in names.filter(name => name != a and name != b) {
        timeline = parallel(moves([a, b, c]))
        if is_refused(a, b) or is_refused(a, c) or is_refused(b, c) {
          expect timeline.tracks() fails :shorthand_clash("#a", first, second)
            and [a, b, c].has(first)
            and [a, b, c].has(second)
            and is_refused(first, second)
        } else {
          expect timeline.tracks() succeeds
        }
      }
    }
  }
}

test "a shared longhand is reported before `all`, and plain `all` before a prefixed one" {
  expect parallel(moves(["top", "-moz-all", "all"])).css("x") fails problem
    and "{problem}" == "all and top of #a set the same property, so one would hide the other"
  expect parallel(moves(["all", "margin-top", "margin"])).css("x") fails :shorthand_clash(
    "#a",
    "margin-top",
    "margin",
  )
}

test "a clash names the first of a shorthand's forms" {
  expect parallel(moves(["-webkit-mask", "mask", "mask-size"])).css("x") fails :shorthand_clash(
    "#a",
    "-webkit-mask",
    "mask-size",
  )
}

test "an overlap is reported before a clash" {
  expect parallel(moves(["margin-top", "margin", "top", "top"])).css("x") fails :overlap(Place {
    property: "top",
    ..,
  })
}

test "a rare prefix counts in a clash, but not in the check for the animation's own properties" {
  expect is_refused("-epub-mask", "mask-size")
  expect move(property: "-epub-animation-name").css("x") succeeds
  expect move(property: "-o-animation-name") fails :bad_property(_)
}

test "some prefixed properties are accepted beside a standard one that sets the same thing" {
  (first, second) = each(
    ("-webkit-margin-start", "margin-inline"),
    ("-webkit-border-start-color", "border-color"),
    ("-webkit-transform-origin-x", "transform-origin"),
  )

  expect not is_refused(first, second) and not is_refused(second, first)
}

test is_refused {
  "all", "-moz-direction"      => true
  "-moz-all", "-moz-direction" => false
  "-moz-all", "direction"      => false
  "-moz-all", "--x"            => false
  "--mask", "mask-size"        => false
  "--x-mask", "mask-size"      => false
  "--x-all", "top"             => false
}
