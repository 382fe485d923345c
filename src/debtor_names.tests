// A character in a name, and what a reader takes it for.
table Glyph         | written: Str | seen_as: Str {
  letter            | "e"          | "e"
  capital           | "E"          | "e"
  accented          | "É"          | "é"
  hyphen            | "-"          | "-"
  dash              | "–"          | "–"
  stop              | "."          | "."
  space             | " "          | " "
  no_break_space    | "\u{a0}"     | " "
  thin_space        | "\u{2009}"   | " "
  wide_space        | "\u{3000}"   | " "
  zero_width_space  | "\u{200b}"   | ""
  soft_hyphen       | "\u{ad}"     | ""
  direction_mark    | "\u{200e}"   | ""
  byte_order_mark   | "\u{feff}"   | ""
  control           | "\u{7f}"     | ""
  apostrophe        | "'"          | "'"
  left_apostrophe   | "‘"          | "'"
  right_apostrophe  | "’"          | "'"
  letter_apostrophe | "ʼ"          | "'"
  backtick          | "`"          | "`"
  quote             | "\""         | "\""
  left_quote        | "“"          | "\""
  right_quote       | "”"          | "\""
  low_quote         | "„"          | "\""
}

fn as_written(name: [Glyph]) -> Text { name.map(glyph => Text(glyph.written)).join("") }

fn as_seen(name: [Glyph]) -> Text {
  name.map(glyph => Text(glyph.seen_as)).join("").words().list().join(" ")
}

test "two names are one debtor just when they look alike" (
  start_of_name: List<Glyph>,
  end_of_name: List<Glyph>,
  one: Glyph?,
  other: Glyph?,
) {
  names = [one, other].map(middle => start_of_name + [middle].filter_map(it => it) + end_of_name)
  (written, seen) = (names.map(name => as_written(name)), names.map(name => as_seen(name)))
  expect key_of(written[0]) == key_of(seen[0])
  expect (key_of(written[0]) is none) == seen[0].is_empty()
  expect (key_of(written[0]) == key_of(written[1])) == (seen[0] == seen[1])
}
