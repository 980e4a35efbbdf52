// Tries pairs of properties on one element, to see that just those that set one thing are refused.
import keyframes { change, parallel }

fn is_refused(first: Str, second: Str) -> Bool {
  timeline = parallel([change("a", first, "0", "1px", 1s), change("a", second, "2px", "3px", 1s)])
  _ = timeline.tracks() catch problem {
    expect if first == second {
      problem is :overlap(_)
    } else {
      problem is :shorthand_clash(_, _, _)
    }

    return true
  }

  false
}

// The sides of a box, as bits.
const top = 1
const right = 2
const bottom = 4
const left = 8

// The sides at which a writing mode and a direction start the block and the line.
data Flow { block_start: Int, inline_start: Int }

fn flows() -> List<Flow> {
  var found = List<Flow>()
  for vertical in [top, bottom] {
    for horizontal in [left, right] {
      found.push(Flow { block_start: vertical, inline_start: horizontal })
      found.push(Flow { block_start: horizontal, inline_start: vertical })
    }
  }

  found
}

fn opposite(side: Int) -> Int {
  if side < bottom { side * 4 } else { side / 4 }
}

// Returns what each property of a box sets in a flow, as pairs of a quantity and the place that has
// it. A place is a side, or the two sides of a corner or an axis.
fn box_properties(flow: Flow) -> Map<Text, List<(Text, Int)>> {
  (before, after) = (flow.block_start, opposite(flow.block_start))
  (start, end) = (flow.inline_start, opposite(flow.inline_start))
  sides: List<(Text, List<Int>)> = [
    ("", [top, right, bottom, left]),
    ("-top", [top]),
    ("-right", [right]),
    ("-bottom", [bottom]),
    ("-left", [left]),
    ("-block", [before, after]),
    ("-block-start", [before]),
    ("-block-end", [after]),
    ("-inline", [start, end]),
    ("-inline-start", [start]),
    ("-inline-end", [end]),
  ]

  corners: List<(Text, List<Int>)> = [
    ("", [top | left, top | right, bottom | left, bottom | right]),
    ("-top-left", [top | left]),
    ("-top-right", [top | right]),
    ("-bottom-left", [bottom | left]),
    ("-bottom-right", [bottom | right]),
    ("-start-start", [before | start]),
    ("-start-end", [before | end]),
    ("-end-start", [after | start]),
    ("-end-end", [after | end]),
  ]

  axes: List<(Text, Text, List<Int>)> = [
    ("", "size", [left | right, top | bottom]),
    ("-x", "width", [left | right]),
    ("-y", "height", [top | bottom]),
    ("-block", "block-size", [before | after]),
    ("-inline", "inline-size", [start | end]),
  ]

  var found = Map<Text, List<(Text, Int)>>()
  for (side, places) in sides {
    for box in ["margin", "padding", "scroll-margin", "scroll-padding"] {
      record(edit found, "{box}{side}", box, places)
    }

    inset: Text = if side is "-top" | "-right" | "-bottom" | "-left" {
      side[1..]
    } else {
      "inset{side}"
    }

    record(edit found, inset, "inset", places)
    for part in ["width", "style", "color"] {
      record(edit found, "border{side}", part, places)
      record(edit found, "border{side}-{part}", part, places)
    }
  }

  for (corner, places) in corners {
    record(edit found, "border{corner}-radius", "radius", places)
  }

  for (axis, size, places) in axes {
    record(edit found, "overflow{axis}", "overflow", places)
    record(edit found, "overscroll-behavior{axis}", "overscroll", places)
    record(edit found, "contain-intrinsic-{size}", "size", places)
  }

  found
}

fn record(edit found: Map<Text, List<(Text, Int)>>, property: Str, quantity: Str, places: [Int]) {
  for place in places { found.get_or_insert(property, []).push((quantity, place)) }
}

test "two properties of a box are refused just if they meet in every writing mode" {
  boxes = flows().map(flow => box_properties(flow))
  names = boxes[0].keys()
  for first in names {
    meeting = names.filter(second => boxes.all(box => box[first].any(set => box[second].has(set))))
    expect (first, names.filter(second => is_refused(first, second))) == (first, meeting)
  }
}
