test "a property is an identifier, and doesn't belong to the animation itself" {
  for good in ["opacity", "-webkit-mask-size", "--1", "--größe", "--animation"] {
    expect checked_property(good) == good
  }

  for bad in [
    "", "-", "--", "1x", "-1x", "a b", "a:", "animation", "-webkit-animation-timing-function",
  ] {
    expect checked_property(bad) fails :bad_property(_)
  }
}
