// The table of CSS's shorthands and older names, which says what each property really sets.
import ./prefix { without_any_prefix }

// Each row below is `shorthands: parts;`, where & stands for the shorthand's own name. A shorthand
// has just one row, which lists all that it sets or can only reset, as border does border-image.
// A part may be a shorthand in turn. A name only has a prefix if it needs one to be in the table.
//
// The rows can be in any order. The order of a row's parts decides which clash is reported, when a
// shorthand has several.

// In a row, this stands for every vendor's prefix.
const any_prefix = "-*-"

// Which side a logical property means depends on the page's writing mode, but a shorthand that sets
// every side sets that one too. The prefixed sides are what browsers called the logical ones before
// CSS named them.
const side_rows = """
  inset: top right bottom left &-inline &-block;
  scroll-margin scroll-padding: &-top &-right &-bottom &-left &-inline &-block;
  margin padding: &-top &-right &-bottom &-left &-inline &-block
    -*-&-before -*-&-after -*-&-start -*-&-end;
  border: &-top &-right &-bottom &-left &-image &-inline &-block
    -*-&-before -*-&-after -*-&-start -*-&-end;

  inset-inline margin-inline padding-inline border-inline: &-start &-end;
  inset-block margin-block padding-block border-block: &-start &-end;
  scroll-margin-inline scroll-padding-inline: &-start &-end;
  scroll-margin-block scroll-padding-block: &-start &-end;

  border-top border-right border-bottom border-left: &-width &-style &-color;
  border-inline-start border-inline-end: &-width &-style &-color;
  border-block-start border-block-end: &-width &-style &-color;
  -*-border-before -*-border-after -*-border-start -*-border-end: &-width &-style &-color;

  border-width: border-top-width border-right-width border-bottom-width border-left-width
    border-inline-width border-block-width;
  border-style: border-top-style border-right-style border-bottom-style border-left-style
    border-inline-style border-block-style;
  border-color: border-top-color border-right-color border-bottom-color border-left-color
    border-inline-color border-block-color;

  border-inline-width: border-inline-start-width border-inline-end-width;
  border-inline-style: border-inline-start-style border-inline-end-style;
  border-inline-color: border-inline-start-color border-inline-end-color;
  border-block-width: border-block-start-width border-block-end-width;
  border-block-style: border-block-start-style border-block-end-style;
  border-block-color: border-block-start-color border-block-end-color;

  overflow overscroll-behavior: &-x &-y &-inline &-block;
  contain-intrinsic-size: contain-intrinsic-width contain-intrinsic-height
    contain-intrinsic-inline-size contain-intrinsic-block-size;
  """

// No writing mode starts at the bottom, so the top and the block's start always share a corner, as
// do the bottom and the block's end. CSS has no names for those, so they're in parentheses, which
// no property can have.
const corner_rows = """
  border-radius: border-top-left-radius border-top-right-radius
    border-bottom-right-radius border-bottom-left-radius
    border-start-start-radius border-start-end-radius
    border-end-start-radius border-end-end-radius;
  corner-shape: corner-top-left-shape corner-top-right-shape
    corner-bottom-right-shape corner-bottom-left-shape
    corner-start-start-shape corner-start-end-shape
    corner-end-start-shape corner-end-end-shape;

  corner-top-shape: corner-top-left-shape corner-top-right-shape (a-top-corner);
  corner-right-shape: corner-top-right-shape corner-bottom-right-shape;
  corner-bottom-shape: corner-bottom-right-shape corner-bottom-left-shape (a-bottom-corner);
  corner-left-shape: corner-top-left-shape corner-bottom-left-shape;

  corner-block-start-shape: corner-start-start-shape corner-start-end-shape (a-top-corner);
  corner-block-end-shape: corner-end-start-shape corner-end-end-shape (a-bottom-corner);
  corner-inline-start-shape: corner-start-start-shape corner-end-start-shape;
  corner-inline-end-shape: corner-start-end-shape corner-end-end-shape;
  """

const other_rows = """
  background: &-color &-image &-position &-size &-repeat &-origin &-clip &-attachment;
  background-position: &-x &-y;
  border-image: &-source &-slice &-width &-outset &-repeat;
  caret: &-color &-animation &-shape;
  column-rule: &-width &-style &-color;
  columns: column-width column-count column-height;
  container: &-name &-type;
  flex: &-grow &-shrink &-basis;
  flex-flow: flex-direction flex-wrap;
  font: &-style &-variant &-weight &-stretch &-size &-family line-height &-feature-settings
    &-kerning &-language-override &-optical-sizing &-size-adjust &-variation-settings;
  font-synthesis: &-weight &-style &-small-caps &-position;
  font-variant: &-alternates &-caps &-east-asian &-emoji &-ligatures &-numeric &-position;
  gap: row-gap column-gap;
  grid: &-template &-auto-rows &-auto-columns &-auto-flow;
  grid-area: grid-row grid-column;
  grid-column grid-row: &-start &-end;
  grid-template: &-rows &-columns &-areas;
  interest-delay: &-start &-end;
  list-style: &-type &-position &-image;
  marker: &-start &-mid &-end;
  mask: &-image &-position &-size &-repeat &-origin &-clip &-mode &-composite &-border;
  mask-border: &-source &-slice &-width &-outset &-repeat &-mode;
  mask-position: &-x &-y;
  offset: &-position &-path &-distance &-rotate &-anchor;
  outline: &-width &-style &-color;
  place-content: align-content justify-content;
  place-items: align-items justify-items;
  place-self: align-self justify-self;
  position-try: &-order &-fallbacks;
  scroll-timeline: &-name &-axis;
  text-box: &-trim &-edge;
  text-decoration: &-line &-style &-color &-thickness;
  text-emphasis: &-style &-color;
  text-wrap: &-mode &-style;
  transition: &-property &-duration &-timing-function &-delay &-behavior;
  vertical-align: alignment-baseline baseline-shift baseline-source;
  view-timeline: &-name &-axis &-inset;
  white-space: &-collapse text-wrap-mode;
  -webkit-mask-box-image: &-source &-slice &-width &-outset &-repeat;
  -webkit-text-stroke: &-width &-color;
  -webkit-transform-origin: &-x &-y &-z;
  """

// The older names that CSS has kept, each with the property's present name.
const aliases: Map<Text, Text> = Map.of_pairs([
  ("color-adjust", "print-color-adjust"),
  ("font-stretch", "font-width"),
  ("grid-column-gap", "column-gap"),
  ("grid-gap", "gap"),
  ("grid-row-gap", "row-gap"),
  ("page-break-after", "break-after"),
  ("page-break-before", "break-before"),
  ("page-break-inside", "break-inside"),
  ("word-wrap", "overflow-wrap"),
])

const rows: List<(Text, List<Text>)> = read_rows(side_rows + corner_rows + other_rows)
const shorthands: Map<Text, List<Text>> = Map.of_pairs(rows)

const prefixed_names: Set<Text> = Set.of(
  shorthands.entry_list()
    .flat_map(entry => entry.value + [entry.key])
    .filter(name => name.starts_with("-"))
)

// The longhands that each shorthand or alias comes down to.
const expansions: Map<Text, List<Text>> =
  Map.of(shorthands.keys() + aliases.keys(), name => (name, expand(name)))

// Returns what the table calls a property. Two with one name there don't clash, as people change
// both a property and its prefixed form for the sake of older browsers.
pub fn table_name(property: Str) -> Text {
  plain = without_any_prefix(property)
  if plain == property or prefixed_names.has(property) { return property }
  if prefixed_names.has(any_prefix + plain) { any_prefix + plain } else { plain }
}

pub fn longhands(name: Str) -> List<Text> {
  claim result == longhands_of(name)

  expansions.get(name) else return [name]
}

// The same, for claims.
pub spec fn longhands_of(name: Text) -> [Text] {
  opaque

  if expansions.get(name) is some(parts) { parts } else { [name] }
}

fn expand(property: Str) -> List<Text> {
  name: Text = aliases.get(property) else property
  parts = shorthands.get(name) else return [name]

  // allow(may-not-terminate): the table is fixed, and no shorthand in it is a part of itself.
  parts.flat_map(part => expand(part))
}

// Returns each shorthand in some rows, with its parts.
fn read_rows(text: Str) -> List<(Text, List<Text>)> {
  text.trim_suffix(";").split(';').list().flat_map(row => {
    [names, parts] = row.split(':').list() else panic("each row of the table has one colon")
    names.words().map(name => (copy name, parts.words().map(part => part.replace("&", name))))
  })
}
