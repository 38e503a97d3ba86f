import random
import ./model
import ./printer

const header = "styles a, b\nconditions x, y, z\n"

fn mistake(text: Str) -> Text {
  _ = parse(text) catch e { return "{e.line}:{e.column}: {e.message}" }
  "no mistake"
}

fn value_of(text: Str) -> Text { parse("{header}a \{ p: {text}\n}").values[0] }

fn allowed_states(constraints: Str) -> List<Int> {
  allowed = parse(header + constraints).allowed()
  List.filled_by(64, state => state).filter(state => allowed.has(u32(state)))
}

test "a rule has styles, conditions and declarations" {
  parsed = parse(header + "b, a when z and not x \{ p: 1; q: 2 !important\n p: 2 }\nall \{}")
  expect parsed.properties == ["p", "q"] and parsed.values == ["1", "2"]
  expect parsed.rules == [
    Rule {
      styles: [0, 1],
      selector: Selector { on: 0b100, off: 0b001 },
      declarations: [
        Declaration { property: 0, value: 0, is_important: false, line: 3 },
        Declaration { property: 1, value: 1, is_important: true, line: 3 },
        Declaration { property: 0, value: 1, is_important: false, line: 4 },
      ],
      line: 3,
    },
    Rule { styles: [0, 1], selector: Selector {}, declarations: [], line: 5 },
  ]
}

test "a value ends at a separator, unless that's in quotes or parentheses" {
  expect value_of("1px \t solid  #fff // a comment") == "1px solid #fff"
  expect value_of("url(http://a/b;c)") == "url(http://a/b;c)"
  expect value_of(`"a;  }\"!" 'é'`) == `"a;  }\"!" 'é'`
  expect value_of("red\r") == "red"
}

test "constraints rule out states" {
  expect allowed_states("") == [0, 1, 2, 3, 4, 5, 6, 7]
  expect allowed_states("never x and not y") == [0, 2, 3, 4, 6, 7]
  expect allowed_states("one of x, y, z") == [1, 2, 4]
  expect allowed_states("at most one of x, z") == [0, 1, 2, 3, 4, 6]
}

test "a mistake is reported with its place" {
  expect mistake(header + "c \{}") == "3:1: there's no style c"
  expect mistake(header + "a, a \{}") == "3:4: this style is repeated"
  expect mistake(header + "a when w \{}") == "3:8: there's no condition w"
  expect mistake(header + "a when x and x \{}") == "3:14: this condition is repeated"
  expect mistake(header + "one of x, x") == "3:11: this condition is repeated"
  expect mistake(header + "a \{ p: 1\n") == "3:1: this rule has no closing brace"
  expect mistake(header + "a \{ p: }") == "3:7: expected a value"
  expect mistake(header + "a \{ p: 1 q: 2 }") == "3:11: unexpected : in a value"
  expect mistake(header + "a \{ p: f(1 }") == "3:13: expected a closing parenthesis"
  expect mistake(header + "a \{ p: '1 }\n") == "3:12: expected a closing quote"
  expect mistake(header + "a \{ p: \u{1b} }") == "3:8: a value can't have a control character"
  expect mistake(header + "a \{ p: 1 !vital }") == "3:11: expected `important`"
  expect mistake(header + "a \{}\nstyles c") == "4:1: declare styles before the first rule"
  expect mistake(header + "conditions a") == "3:12: a is already declared"
  expect mistake(header + "styles all") == "3:8: `all` is a keyword"
  expect mistake("all \{}") == "1:1: expected `styles` before the first rule"
  expect mistake(header + "never x\nnever not x\nnever y")
    == "4:1: after this constraint, no state is allowed"
}

test "there can be 24 conditions, and no more" {
  names = List.filled_by(24, i => "c{i}").join(", ")
  expect mistake("conditions {names}") == "no mistake"
  expect mistake("conditions {names},\nmore") == "2:1: a sheet can have at most 24 conditions"
}

test "an empty file, a byte-order mark and CR LF are accepted" {
  expect parse("") == Sheet {}
  expect parse("\u{feff}styles a\r\na \{\r\n  p: 1\r\n}\r\n").rules.size == 1
}

test "a comment that ends in a lone CR doesn't take the next rule with it" {
  expect parse("styles a, b\na \{ p: 1 } // note\rb \{ p: 1 }\n").rules.size == 2
  expect parse("// Buttons\rstyles a\ra \{ p: 1 }\r").rules.map(rule => rule.line) == [3]
}

test "line endings and comments change nothing that's read, even line numbers" (seed: u64) {
  plain = printer.sheet_text(model.random_sheet(seed)).replace("; ", "\n").replace(" }", "\n}")
  endings: List<Text> = ["\n", "\r\n", "\r"]
  comments: List<Text> = ["", "//", " // s0 \{ p: 9 }", " // it's; (old"]
  var rng = random.new(seed), dressed = ""

  // The indent keeps a CR and an empty line's LF from making one ending.
  for line in plain.lines() {
    dressed.add(" {line}{comments[rng.below(comments.size)]}{endings[rng.below(endings.size)]}")
  }

  expect parse(dressed) == parse(plain)
}

// Whatever a browser would skip is never read as part of a sheet.
test "a CSS comment is refused wherever it's put, unless it's quoted or in a comment" (seed: u64) {
  var sheet = model.random_sheet(seed), rng = random.new(seed)
  sheet.values = ["1px/2 * 3", "f(1; g(//x))", `"a" 'b'`]
  text = printer.sheet_text(sheet).replace(" }\n", " } // note\n")
  remark = each("/**/", "/* x; q: 1 */", "/* } s0 \{ q: 1 */", "/*\n*/")
  for _ in 0..20 {
    at = rng.below(text.size + 1)
    line = text[..at].cut_last('\n').1 else text[..at]
    is_quoted = (line.count("\"") + line.count("'")) % 2 == 1
    is_in_comment = (line + "/").contains("} //")
    was_refused = mistake("{text[..at]}{remark}{text[at..]}") != "no mistake"
    expect was_refused == (remark.has('\n') or not (is_quoted or is_in_comment))
  }
}

test "a CSS comment is named at its slash, wherever it is in a value" {
  remark = each("/*", "/* it's; q: 1 */")
  for value in ["_", "1_", "1 _ !important", "é\t_2", "f(1,_2)", "f(g(_))", "url(/_)", "'1'_'2'"] {
    column = 7 + value.cut('_').0.char_count()
    expect mistake("{header}a \{ p:{value.replace("_", remark)} }")
      == "3:{column}: a value can't have /* outside quotes, so use // for a comment"
  }

  for value in ["1 / *2", "2*/3", `"\"/*"`, "f('/*')"] { expect value_of(value) == value }
  expect value_of("1 //* note */") == "1"
}

test "a value can't pass for an unset property" {
  expect mistake(header + "a \{ p: (unset) }")
    == "3:7: (unset) can't be a value, since reports use it for a property that no rule sets"
  expect value_of(`"(unset)"`) == `"(unset)"` and value_of("unset") == "unset"
}

// Unicode's White_Space characters, apart from the plain space, the tab, LF and CR, and the two
// spaces that have no width.
fn is_listed(code: Int) -> Bool {
  code is 0x0b | 0x0c | 0x85 | 0xa0 | 0x1680 | 0x2000..=0x200b | 0x2028 | 0x2029 | 0x202f | 0x205f
    | 0x3000 | 0xfeff
}

test "of all characters, just the unusual spaces are refused as spaces" {
  for code in 0..0x1_0000 {
    c = Char.of(u32(code)) else continue
    expect mistake("styles a a \{ p: 1{c}2 }").contains("U+") == is_listed(code)
  }
}

test "an unusual space is named wherever it is in a value, and only there" {
  code = each(model.numbers(0x1_0000).filter(code => is_listed(code)))
  c = Char.of(u32(code)) else panic("these are all characters")
  for value in [
    "_", "_1", " _ 1", "1_", "1 _ !important", "é\t_2", "f(1,_2)", "url(//_)", "'1'_'2'",
  ] {
    column = 7 + value.cut('_').0.char_count()
    expect mistake("{header}a \{ p:{value.replace("_", "{c}")} }")
      == "3:{column}: a value can't have the space U+{code.hex(4).upper_ascii()} outside quotes"
  }

  expect value_of("1 // {c}") == "1"
  if c.is_unsafe_to_print() {
    expect mistake("{header}a \{ p: '{c}' }") == "3:9: a value can't have a control character"
  } else {
    for value in ["'{c}'", "f(\"\\\"{c}\")"] { expect value_of(value) == value }
  }
}
