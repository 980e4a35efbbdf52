// Selectors that differ only in their spacing name one element.
import keyframes { Place, change, parallel, sequence }
import random
import ./parser
import ./printed { element_rules, selector_of }
import ./steps { move }

test "a selector's spacing doesn't hide an overlap" {
  timeline = parallel([move("ul>li"), move("ul > li")])
  expect timeline.css("x") fails :overlap(Place { element: "ul > li", .. })
}

test "two spacings of a selector share one rule" {
  timeline = sequence([change("ul>li", "opacity", "0", "1", 1s, :linear), move("ul   >li")])
  expect timeline.tracks().map(track => track.element) == ["ul > li", "ul > li"]
  expect element_rules(timeline.css("x")) == ["ul > li x-1 2000ms both, x-2 2000ms both"]
}

test "a run of white space becomes one space, and a combinator gets one beside each neighbor" {
  expect selector_of(move("h1+p~a")) == "h1 + p ~ a"
  expect selector_of(move("ul\tli")) == "ul li"
  expect selector_of(move(">a>>b+")) == "> a > > b +"
}

test "brackets, strings and escapes are printed as they're written" {
  selector = each(
    `[title~="a  >b"]`,
    "li:nth-child(2n+1)",
    ":is(a>b)",
    `.a\>b`,
    `#\31 a`,
    `#\31  a`,
    "#\\31\ta",
    "#\\31\r\na",
  )

  expect selector_of(move(selector)) == selector
}

test "the space that ends a hex escape isn't the one before a combinator" {
  expect selector_of(move(each(`#\31>a`, `#\31 >a`, `#\31 > a`, `#\31   > a`))) == `#\31  > a`
}

// CSS reads `-->` as one token, so only the printed selector matches anything.
test "a malformed selector is respaced like any other" {
  expect selector_of(move(".-->a")) == ".-- > a"
}

test "any other difference makes two elements" {
  (first, second) = each((`#\31 a`, `#\31  a`), ("DIV", "div"), (":is(a>b)", ":is(a > b)"))
  expect parallel([move(first), move(second)]).tracks().size == 2
}

test "a selector that's refused is quoted with its own spacing" {
  expect move(" a>b,  c ") fails :bad_selector("a>b,  c")
}

const compounds: List<Text> = [
  "a",
  "*",
  ".é",
  "#a\u{a0}",
  `[title~="a  >b]"]`,
  "[ lang |= 'en\\'  +' ]",
  "li:nth-child(2n+1)",
  ":not(:is(a>b)\t~c)",
  `.a\>b`,
  `.a\+`,
  `.a\\`,
  `.a\(`,
  `.a\ b`,
  `.\é`,
  `#\31 a`,
  `#\31 `,
  `.a\3e b`,
  `.a\00002Bb`,
]

fn white_space(edit rng: random.Rng, least: Int) -> Text {
  var text = ""
  for _ in 0..least + rng.below(3) { text.add([" ", "\t", "\n", "\r", "\x0c"][rng.below(5)]) }
  text
}

test "every spacing of a selector has the same spelling" (seed: u32) {
  var rng = random.new(seed), given = white_space(edit rng, 0), parts = List<Text>()
  for index in 0..1 + rng.below(5) {
    if index > 0 and rng.below(3) == 0 {
      given.add(white_space(edit rng, 1))
    } else if index > 0 {
      combinator = [">", "+", "~"][rng.below(3)]
      given.add(white_space(edit rng, 0) + combinator)
      given.add(white_space(edit rng, 0))
      parts.push(combinator)
    }

    compound = compounds[rng.below(compounds.size)]
    given.add(compound)
    parts.push(compound)
  }

  given.add(white_space(edit rng, 0))
  spelling: Text = parts.join(" ").trim()
  expect selector_of(move(given)) == spelling
  expect parallel([move(given), move(spelling)]).tracks() fails :overlap(place)
    and place.element == spelling
}

const pieces: List<Text> = [
  "",
  "a",
  "z",
  ".",
  " ",
  "\r",
  "\n",
  ">",
  "~",
  `\`,
  `\31`,
  "( >)",
  `" +"`,
]

test "a browser reads a printed selector as it does the one that was given" {
  pairs = pieces.flat_map(first => pieces.map(second => first + second))
  for start in pairs {
    for end in pairs {
      given = "a{start}{end}_"

      // A value has the same checks, but isn't respaced.
      _ = change("a", "top", "0", given, 1s) catch :bad_value(_) {
        expect move(given) fails :bad_selector(text) and text == given
        continue
      }

      spelling = move(given).changes[0].element
      expect (given, parser.selector_parts(spelling)) == (given, parser.selector_parts(given))
      expect move(spelling).changes[0].element == spelling
    }
  }
}
