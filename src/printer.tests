import ./model
import ./parser

// Leaves out line numbers, and the numbers that names were given.
fn meaning(sheet: Sheet) -> List<(List<Size>, Selector, List<(Text, Text, Bool)>)> {
  sheet.rules.map(
    rule => (
      rule.styles,
      rule.selector,
      rule.declarations.map(
        each_one => (
          sheet.properties[each_one.property],
          sheet.values[each_one.value],
          each_one.is_important,
        )
      ),
    )
  )
}

fn expect_round_trip(sheet: Sheet) {
  again = parser.parse(sheet_text(sheet))
  expect again.styles == sheet.styles and again.conditions == sheet.conditions
  expect again.constraints == sheet.constraints
  expect meaning(again) == meaning(sheet)
}

const tidy = """
  styles a, b, c
  conditions x, y
  never x and not y
  one of y, x
  at most one of x, y

  all \{ p: 1 }

  a, c when not x and y \{ p: 2 !important; q: f(1; 2) }

  b \{}
  b when x \{ q: 3 }

  """

expect sheet_text(parser.parse(tidy)) == tidy

test "a printed sheet reads back the same" (seed: u64) {
  expect_round_trip(model.random_sheet(seed))
}

test "any short value that's accepted reads back the same" {
  pieces: List<Text> = ["", "a", " ", "/", "\\", "'", "(", ")", ";", "}", "!important", "\n"]
  for number in 0..pieces.size.pow(4) {
    value = model.numbers(4).map(at => pieces[number / pieces.size.pow(at) % pieces.size]).join("")
    sheet = parser.parse("styles a\na \{ p:{value}\n}") catch _ { continue }
    expect_round_trip(sheet)
  }
}

test "a damaged sheet is refused, or reads back the same" (position: u16, new_byte: u8?) {
  var input = copy tidy.bytes
  at = Int(position) % input.size
  if new_byte is some(byte) { input[at] = byte } else { input.truncate(at) }
  sheet = parser.parse(input.utf8_lossy()) catch _ { return }
  expect_round_trip(sheet)
}
