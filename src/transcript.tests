import ./parser

const original =
  "styles a, b conditions x, y never x and y\na when x \{ p: 1; q: 2 !important }\nb \{ q: 1 }"

test "names may be numbered differently" {
  var short = parser.parse(original)
  short.rules.remove(0)
  expect is_faithful(short, parser.parse("styles a, b conditions x, y never x and y b \{ q: 1 }"))
}

test "any other change is noticed" {
  (from, to) = each(
    ("styles a, b", "styles a, b, c"),
    ("conditions x, y", "conditions x, y, z"),
    ("never x and y", "never x"),
    ("a when", "all when"),
    ("when x", "when not x"),
    ("p: 1", "r: 1"),
    ("q: 2", "q: 3"),
    (" !important", ""),
    ("b \{ q: 1 }", "b \{}"),
    ("b \{ q: 1 }", ""),
  )
  changed = parser.parse(original.replace(from, to))
  expect not is_faithful(parser.parse(original), changed)
  expect not is_faithful(changed, parser.parse(original))
}
