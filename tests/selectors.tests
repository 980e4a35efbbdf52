// Selectors that differ only in their spacing name one element.
import keyframes { Place, Timeline, change, parallel, sequence }
import ./parser

fn move(selector: Str) -> Timeline { change(selector, "top", "0", "1px", 1s, :linear) }

fn printed(selector: Str) -> Text { parser.rules(move(selector).css("x"))[1].prelude }

test "a selector's spacing doesn't hide an overlap" {
  timeline = parallel([move("ul>li"), move("ul > li")])
  expect timeline.css("x") fails :overlap(Place { element: "ul > li", .. })
}

test "two spacings of a selector share one rule" {
  timeline = sequence([change("ul>li", "opacity", "0", "1", 1s, :linear), move("ul   >li")])
  expect timeline.tracks().map(track => track.element) == ["ul > li", "ul > li"]
  expect parser.rules(timeline.css("x"))[2..].map(rule => "{rule.prelude} {rule.body.trim()}")
    == ["ul > li animation: x-1 2000ms both, x-2 2000ms both;"]
}

test printed {
  "h1+p~a" => "h1 + p ~ a"
  "ul\tli" => "ul li"
  ">a>>b+" => "> a > > b +"
}

test "brackets, strings and escapes are printed as they're written" {
  selector = each(
    `[title~="a  >b"]`,
    "li:nth-child(2n+1)",
    ":is(a>b)",
    `.a\>b`,
    `#\31 a`,
    `#\31  a`,
    "#\\31\ta",
    "#\\31\r\na",
  )

  expect printed(selector) == selector
}

test "the space that ends a hex escape isn't the one before a combinator" {
  expect printed(each(`#\31>a`, `#\31 >a`, `#\31 > a`, `#\31   > a`)) == `#\31  > a`
}

test "any other difference makes two elements" {
  (first, second) = each((`#\31 a`, `#\31  a`), ("DIV", "div"), (":is(a>b)", ":is(a > b)"))
  expect parallel([move(first), move(second)]).tracks().size == 2
}

test "a selector that's refused is quoted with its own spacing" {
  expect move(" a>b,  c ") fails :bad_selector("a>b,  c")
}
