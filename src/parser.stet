// Reads the notation that README.md describes.
import scan
import ./mask { Mask }
import ./selector { Condition, Selector, Term, max_conditions }
import ./sheet { Constraint, Declaration, Rule, Sheet, Style, unset_text }

const name_bytes = ascii_set_where(c => c is 'a'..='z' | 'A'..='Z' | '0'..='9' | '-' | '_')

const keywords: List<Text> = [
  "all", "and", "at", "conditions", "never", "not", "one", "or", "styles", "when",
]

type Parser {
  input: scan.Scanner,
  lines: scan.LineIndex,
  sheet: Sheet = Sheet {},
  properties: Map<Text, Size> = Map(),
  values: Map<Text, Size> = Map(),
  constraint_offsets: List<Size> = [],
}

pub fn parse(written: Str) -> Sheet {
  // The scanner ends comments and counts lines only at LF.
  text = written.replace("\r\n", "\n").replace("\r", "\n")
  var parser = Parser {
    input: scan.new(text, scan.Comments { line: "//" }),
    lines: scan.LineIndex.new(text),
  }

  _ = parser.input.eat("\u{feff}")
  while parser.input.skip_to_token() is not none { parser.statement() }
  parser.check_some_state_is_allowed()
  Sheet { ..parser.sheet, properties: parser.properties.keys(), values: parser.values.keys() }
}

fn Parser.statement(edit self) {
  start = @next_offset()
  if @keyword("styles") {
    // Otherwise it would be unclear whether an earlier `all` covers the new styles.
    if @sheet.rules.size > 0 {
      fail @input.error_at(start, "declare styles before the first rule")
    }

    @declare_styles()
  } else if @keyword("conditions") {
    @declare_conditions()
  } else if @constraint() is some(constraint) {
    @sheet.constraints.push(constraint)
    @constraint_offsets.push(start)
  } else {
    rule = @rule()
    @sheet.rules.push(rule)
  }
}

fn Parser.declare_styles(edit self) {
  loop {
    name = @new_name("style")
    @sheet.styles.push(name)
    if not @input.eat_token(",") { return }
  }
}

fn Parser.declare_conditions(edit self) {
  loop {
    start = @next_offset()
    name = @new_name("condition")
    if @sheet.conditions.size == max_conditions {
      fail @input.error_at(start, "a sheet can have at most {max_conditions} conditions")
    }

    @sheet.conditions.push(name)
    if not @input.eat_token(",") { return }
  }
}

fn Parser.constraint(edit self) -> Constraint? {
  if @keyword("never") { return :forbid(@terms()) }
  if @keyword("one") { return :exactly_one(@group()) }
  if not @keyword("at") { return none }
  @expect_keyword("most")
  @expect_keyword("one")
  :at_most_one(@group())
}

// Reads `of a, b, c`.
fn Parser.group(edit self) -> List<Condition> {
  @expect_keyword("of")
  var group = List<Condition>()
  loop {
    start = @next_offset()
    condition = @condition()
    if group.has(condition) { fail @input.error_at(start, "this condition is repeated") }
    group.push(condition)
    if not @input.eat_token(",") { return group }
  }
}

// Reads `a and not b`.
fn Parser.terms(edit self) -> Selector {
  var terms = Selector {}
  loop {
    start = @next_offset()
    is_on = not @keyword("not")
    term = Term { condition: @condition(), is_on }
    if terms.has(term) { fail @input.error_at(start, "this condition is repeated") }
    terms = terms.plus(term)
    if not @keyword("and") { return terms }
  }
}

fn Parser.rule(edit self) -> Rule {
  start = @next_offset()
  styles = @rule_styles()
  terms = if @keyword("when") { @terms() } else { Selector {} }
  @input.expect_token("\{")
  var declarations = List<Declaration>()
  while not @input.eat_token("}") {
    if @input.is_at_end() {
      fail @input.error_at(start, "this rule has no closing brace")
    }

    if not @input.eat_token(";") { declarations.push(@declaration()) }
  }

  Rule { styles, selector: terms, declarations, line: @lines.line_at(start) }
}

fn Parser.rule_styles(edit self) -> List<Style> {
  if @sheet.styles.is_empty() { fail @input.error("expected `styles` before the first rule") }
  if @keyword("all") { return @sheet.all_styles() }
  var styles = List<Style>()
  loop {
    start = @next_offset()
    name = @name("style")
    style = @sheet.styles.find(name) else fail @input.error_at(start, "there's no style {name}")
    if styles.has(style) { fail @input.error_at(start, "this style is repeated") }
    styles.push(style)
    if not @input.eat_token(",") { return styles.sorted() }
  }
}

fn Parser.declaration(edit self) -> Declaration {
  line = @lines.line_at(@next_offset())
  property = @name("property")
  @input.expect_token(":")
  value = @value()
  is_important = @input.eat("!")
  if is_important { @expect_keyword("important") }
  Declaration {
    property: intern(edit @properties, property),
    value: intern(edit @values, value),
    is_important,
    line,
  }
}

// Reads up to the end of the line, or to a `;`, `}`, `!` or comment that's outside quotes and
// parentheses. Outside quotes, a run of blanks becomes one space.
fn Parser.value(edit self) -> Text {
  start = @input.offset()
  var value = "", depth = 0
  while @input.peek() is some(c) and c != '\n' {
    if depth == 0 and (c is ';' | '}' | '!' or @is_at("//")) { break }
    if @is_at("/*") {
      fail @input.error("a value can't have /* outside quotes, so use // for a comment")
    }

    // A colon here nearly always means that two declarations have run together.
    if depth == 0 and c is ':' | '{' | ')' { fail @input.error("unexpected {c} in a value") }
    if c is ' ' | '\t' {
      @input.skip_while(blanks)
      value.add(" ")
    } else if c is '"' | '\'' {
      @copy_quoted(edit value)
    } else if c.is_space() or c is '\u{200b}' | '\u{feff}' {
      // A report would print it like a plain space, or not at all.
      code = Int(c).hex(4).upper_ascii()
      fail @input.error("a value can't have the space U+{code} outside quotes")
    } else {
      depth += Int(c == '(') - Int(c == ')')
      _ = @copy_char(edit value)
    }
  }

  if depth > 0 { fail @input.error("expected a closing parenthesis") }
  if value.is_blank() { fail @input.error_at(start, "expected a value") }
  if value.trim() == unset_text {
    reason = "since reports use it for a property that no rule sets"
    fail @input.error_at(start, "{unset_text} can't be a value, {reason}")
  }

  value.trim()
}

const blanks = ascii_set(" \t")

fn Parser.is_at(self, text: Str) -> Bool { @input.rest.starts_with(text) }

fn Parser.copy_quoted(edit self, edit value: Text) {
  quote = @copy_char(edit value)
  loop {
    c = @copy_char(edit value)
    if c == quote { return }
    if c == '\\' { _ = @copy_char(edit value) }
  }
}

// Values are printed in reports, so they can't hold anything that would control a terminal.
fn Parser.copy_char(edit self, edit value: Text) -> Char {
  start = @input.offset()
  c = @input.next() else fail @input.error("expected a closing quote")
  if c == '\n' { fail @input.error_at(start, "expected a closing quote") }
  if c.is_unsafe_to_print() {
    fail @input.error_at(start, "a value can't have a control character")
  }

  value.push_char(c)
  c
}

fn Parser.condition(edit self) -> Condition {
  start = @next_offset()
  name = @name("condition")
  @sheet.conditions.find(name) else fail @input.error_at(start, "there's no condition {name}")
}

fn Parser.new_name(edit self, kind: Str) -> Text {
  start = @next_offset()
  name = @name(kind)
  if keywords.has(name) { fail @input.error_at(start, "`{name}` is a keyword") }
  if @sheet.styles.has(name) or @sheet.conditions.has(name) {
    fail @input.error_at(start, "{name} is already declared")
  }

  name
}

fn Parser.name(edit self, kind: Str) -> Text {
  name = @input.eat_word(name_bytes)
  if name.is_empty() { fail @input.error("expected the name of a {kind}") }
  name
}

fn Parser.keyword(edit self, word: Str) -> Bool { @input.eat_keyword(word, name_bytes) }

fn Parser.expect_keyword(edit self, word: Str) {
  if not @keyword(word) { fail @input.error("expected `{word}`") }
}

fn Parser.next_offset(edit self) -> Size {
  _ = @input.skip_to_token()
  @input.offset()
}

// With no allowed state every rule would be dead, and the shortened list would be empty.
fn Parser.check_some_state_is_allowed(self) {
  var allowed = Mask.full(@sheet.conditions.size)
  for at, constraint in @sheet.constraints {
    constraint.apply(edit allowed)
    if allowed.is_empty() {
      fail @input.error_at(@constraint_offsets[at], "after this constraint, no state is allowed")
    }
  }
}

// Returns the name's number, and gives it the next one if it's new.
fn intern(edit numbers: Map<Text, Size>, name: Str) -> Size {
  next = numbers.size
  numbers.get_or_insert(name, next)
}
