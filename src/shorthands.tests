test "every shorthand comes down to several longhands, each of them once" {
  for shorthand, _ in shorthands {
    parts = longhands(shorthand)
    expect parts.size > 1 and Set.of(parts).size == parts.size
  }
}

test "a shorthand has as many longhands as CSS gives it" {
  for (count, names) in [
    (2, "columns container contain-intrinsic-size flex-flow gap overflow overscroll-behavior"),
    (2, "inset-block margin-inline padding-block scroll-margin-inline scroll-padding-block"),
    (2, "border-inline-color place-content place-items place-self text-wrap white-space"),
    (2, "text-emphasis -webkit-text-stroke"),
    (3, "column-rule flex font-synthesis list-style marker outline"),
    (4, "border-radius border-style grid-area inset margin padding scroll-margin scroll-padding"),
    (4, "text-decoration"),
    (5, "border-image offset transition"),
    (6, "border-block border-inline grid mask-border"),
    (9, "background"),
    (14, "mask"),
    (17, "border"),
    (19, "font"),
  ] {
    for name in names.words() { expect (name, longhands(name).size) == (name, count) }
  }
}
