test "every shorthand comes down to several longhands, each of them once" {
  for shorthand, _ in shorthands {
    parts = longhands(shorthand)
    expect parts.size > 1 and Set.of(parts).size == parts.size
  }
}
