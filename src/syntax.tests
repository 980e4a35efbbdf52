test "real values are accepted" {
  expect is_self_contained(
    each(
      "0",
      "translate(calc(100% - 2em), 0)\n scale(1.5)",
      "rgb(0 0 0 / 50%)",
      "[full-start] 1fr [full-end]",
      `"Hi; {there}! /* \" @ café"`,
      "url(data:image/png;base64,AA==)",
      `url( "data:image/svg+xml,<svg a='(b'></svg>" )`,
      `url("a/*/b.png")`,
      "if(media(print): 0; else: 1)",
    )
  )
}

test "a value that could reach outside its declaration is refused" {
  expect not is_self_contained(
    each(
      "",
      "0; color: red",
      "0 }",
      `{`,
      "0 !important",
      "calc(1",
      "1)",
      "(]",
      "0 /* note",
      `"open`,
      `"open\"`,
      "\"two\nlines\"",
      "'two\x0clines'",
      `0\`,
      `"</STYLE>"`,
      "url(a",
      "url(",
      "url(a/*/b.png)",
    )
  )
}

// In a bare URL, a browser doesn't take a quote as the start of a string.
test "a quote in a bare URL can't hide the end of a rule" {
  opening = each("url(a", "URL( a", "url(\x0b", `u\rl(a`, `\75 rl(a`)
  expect not is_self_contained(opening + `") } } body { color: red } (")`)
}

test "a selector names one element, and isn't a list or an at-rule" {
  for good in [
    "#title",
    ".a > li:nth-child(2)::after",
    `[title="a, b"]`,
    ":is(a, b)",
    `.\32xl\:wide`,
  ] {
    expect is_selector(good)
  }

  for bad in ["", "a, b", "@media print", `a {`, "a["] { expect not is_selector(bad) }
}
