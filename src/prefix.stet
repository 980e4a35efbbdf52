// Two ways to take a vendor's prefix off a property. They differ on a rare one such as -epub-, so
// `-epub-mask` clashes as `mask` does, but `-epub-animation` isn't refused as `animation` is.

const browser_prefixes: List<Text> = ["-webkit-", "-moz-", "-ms-", "-o-"]

// Here a prefix is any name between two hyphens. A custom property has none.
pub fn without_any_prefix(property: Str) -> Str {
  (vendor, rest) = (property.strip_prefix("-") else return property).cut('-')
  if vendor.is_empty() { property } else { rest else property }
}

pub fn without_browser_prefix(property: Str) -> Str {
  for prefix in browser_prefixes {
    if property.strip_prefix(prefix) is some(rest) { return rest }
  }

  property
}
