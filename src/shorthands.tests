test "no shorthand has two rows, of which one would be lost" { expect shorthands.size == rows.size }

test "every shorthand comes down to several longhands, each of them once" {
  for shorthand, _ in shorthands {
    parts = longhands(shorthand)
    expect parts.size > 1 and Set.of(parts).size == parts.size
  }
}

test "a shorthand has as many longhands as CSS gives it, with its logical and prefixed sides" {
  for (count, names) in [
    (2, "container flex-flow gap interest-delay position-try scroll-timeline text-box"),
    (2, "inset-block margin-inline padding-block scroll-margin-inline scroll-padding-block"),
    (2, "border-inline-color place-content place-items place-self text-wrap white-space"),
    (2, "text-emphasis -webkit-text-stroke"),
    (3, "caret column-rule columns flex list-style marker outline vertical-align view-timeline"),
    (4, "font-synthesis"),
    (4, "contain-intrinsic-size grid-area overflow overscroll-behavior text-decoration"),
    (5, "border-image offset transition"),
    (6, "border-block border-inline grid mask-border"),
    (8, "border-radius border-style corner-shape inset scroll-margin scroll-padding"),
    (9, "background"),
    (12, "margin padding"),
    (15, "mask"),
    (19, "font"),
    (41, "border"),
  ] {
    for name in names.words() { expect (name, longhands(name).size) == (name, count) }
  }
}
