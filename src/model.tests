// Random sheets, and a slow model of what they mean. It looks at one state at a time, and uses no
// masks, no priority words and none of the program's functions.
import random
import ./parser
import ./printer
import ./selector { Selector }
import ./sheet { Constraint, Declaration, Property, Rule, Sheet }

// Reads rules for the styles a and b, and the conditions x and y.
pub fn sheet_of(rules: Str) -> Sheet { parser.parse("styles a, b conditions x, y\n{rules}") }

// Keeps each rule's first declaration of each property, since drafts and grouping take no others.
pub fn without_repeats(take sheet: Sheet) -> Sheet {
  for edit rule in sheet.rules {
    var seen = Set<Property>()
    rule.declarations.retain(one => seen.add(one.property))
  }

  sheet
}

// Has few names, so that rules often overlap. Seven or eight conditions take more than one word.
pub fn random_sheet(
  seed: u64,
  properties: List<Text> = ["p", "q", "r"],
  max_styles: Int = 3,
) -> Sheet {
  var rng = random.new(seed)
  condition_count = rng.below(9)
  var made = Sheet {
    styles: List.filled_by(1 + rng.below(max_styles), i => "s{i}"),
    conditions: List.filled_by(condition_count, i => "c{i}"),
    properties,
    values: ["0", "1", "2"],
  }

  if condition_count >= 3 {
    group: List<selector.Condition> = [1, condition_count - 1]
    if rng.below(3) == 0 { made.constraints.push(:exactly_one(group)) }
    if rng.below(3) == 0 { made.constraints.push(:at_most_one([0, 1, 2])) }
    if rng.below(3) == 0 {
      made.constraints.push(:forbid(Selector { on: 0b001, off: 0b100 }))
    }
  }

  selectors = List.filled_by(1 + rng.below(8), _ => random_selector(edit rng, condition_count))
  for line in 1..=rng.below(20) {
    members = 1 + rng.below((1 << made.styles.size) - 1)
    made.rules.push(Rule {
      styles: numbers(made.styles.size).filter(style => (members >> style) & 1 == 1),
      selector: selectors[rng.below(selectors.size)],
      declarations: List.filled_by(rng.below(4), _ => Declaration {
        property: rng.below(properties.size),
        value: rng.below(3),
        is_important: rng.below(10) == 0,
        line,
      }),
      line,
    })
  }

  made
}

// Spells short names with `a` and `-`, so that many are parts of others. As in a sheet, no name is
// repeated.
pub fn property_names(spellings: [List<u8>]) -> List<Text> {
  names = spellings.map(
    spelling => spelling.first_items(4)
      .map(letter => if letter % 2 == 0 { "a" } else { "-" })
      .join("")
  )
  Set.of(names).into_list()
}

// Returns two families of related properties and two that are related to none, or else a choice of
// names with several parts, whose shorthand may be missing.
fn shorthand_names(edit rng: random.Rng) -> List<Text> {
  if rng.below(2) == 0 { return ["p-x", "p", "p-x-y", "q", "q-x-y", "pp", "r-x"] }
  var names: List<Text> = ["p", "p-", "p-x", "p-y", "p-x-", "p-x-y", "p-x-z", "q", "q-x", "q-y"]
  rng.shuffle(edit names)
  names.truncate(7)
  names
}

// Has seven properties, many of them related. Most rules are copied for each of their styles, with
// small changes, so that there's much to join and share.
pub fn shorthand_sheet(seed: u64) -> Sheet {
  var rng = random.new(~seed)
  var made = random_sheet(seed, shorthand_names(edit rng))
  for rule in made.rules.take() {
    if rng.below(3) == 0 {
      made.rules.push(rule)
      continue
    }

    for style in rule.styles {
      var pasted = Rule { ..rule, styles: [style] }
      own = Declaration { property: rng.below(7), value: style, is_important: false, line: 0 }
      if rng.below(2) == 0 { pasted.declarations.push(own) }
      if rng.below(4) == 0 { rng.shuffle(edit pasted.declarations) }
      made.rules.insert(made.rules.size - rng.below(min(made.rules.size, 3) + 1), pasted)
    }
  }

  made
}

// Has up to twelve conditions, which take eight rows, with constraints on any of them. Some have
// many values, and most repeat their rules for other styles. They're too large for the model.
pub fn wide_sheet(seed: u64) -> Sheet {
  var rng = random.new(seed)
  condition_count = 5 + rng.below(8)
  var made = Sheet {
    styles: List.filled_by(2 + rng.below(2), i => "s{i}"),
    conditions: List.filled_by(condition_count, i => "c{i}"),
    properties: List.filled_by(1 + rng.below(3), i => "p{i}"),
    values: List.filled_by(if rng.below(3) == 0 { 40 } else { 3 }, i => "{i}"),
  }

  for _ in 0..rng.below(4) {
    var group: List<selector.Condition> = List.filled_by(condition_count, i => i)
    rng.shuffle(edit group)
    group.truncate(2 + rng.below(2))
    made.constraints.push(match rng.below(3) {
      0 => :exactly_one(group)
      1 => :at_most_one(group)
      else => :forbid(Selector { on: u32(1) << group[0], off: u32(1) << group[1] })
    })

    if made.allowed().is_empty() { made.constraints.pop() }
  }

  for line in 1..=rng.below(50) {
    members = 1 + rng.below((1 << made.styles.size) - 1)
    var rule = Rule {
      styles: numbers(made.styles.size).filter(style => (members >> style) & 1 == 1),
      selector: random_selector(edit rng, condition_count, max_terms: 5),
      declarations: List.filled_by(rng.below(3), _ => Declaration {
        property: rng.below(made.properties.size),
        value: rng.below(made.values.size),
        is_important: rng.below(20) == 0,
        line,
      }),
      line,
    }

    if rng.below(3) == 0 and rng.choice(made.rules) is some(earlier) {
      rule.selector = earlier.selector
      rule.declarations.append(earlier.declarations.map(same => Declaration { ..same, line }))
    }

    made.rules.push(rule)
  }

  made
}

// A sheet and its version after a few edits, with at most eight conditions between them. Both are
// read from text, where their names come in different orders.
pub fn edited_pair(seed: u64) -> (Sheet, Sheet) {
  before = shorthand_sheet(seed)
  var rng = random.new(seed +% 1), after = copy before
  if after.conditions.size < 8 and rng.below(3) == 0 { after.conditions.push("extra") }
  for _ in 0..rng.below(5) { edit_once(edit after, edit rng) }
  if rng.below(4) == 0 { after.styles[0] = "renamed" }
  if rng.below(4) == 0 { rng.shuffle(edit after.rules) }
  (first, second) = (read_back(before, edit rng), read_back(after, edit rng))
  if rng.below(2) == 0 { (first, second) } else { (second, first) }
}

fn edit_once(edit sheet: Sheet, edit rng: random.Rng) {
  terms = random_selector(edit rng, sheet.conditions.size)
  kind = rng.below(8)
  if kind == 0 { sheet.constraints.pop() }
  if kind == 1 {
    sheet.constraints.push(:forbid(terms))
    if allowed_states(sheet).is_empty() { sheet.constraints.pop() }
  }

  if sheet.rules.is_empty() { return }
  at = rng.below(sheet.rules.size)
  match kind {
    2 => _ = sheet.rules.remove(at)
    3 => sheet.rules.swap(at, rng.below(sheet.rules.size))
    4 => sheet.rules[at].selector = terms
    5 => sheet.rules[at].declarations.reverse()
    6 => for edit one in sheet.rules[at].declarations { one.is_important = not one.is_important }
    7 => for edit one in sheet.rules[at].declarations { one.value = rng.below(3) }
    else => {}
  }
}

fn read_back(sheet: Sheet, edit rng: random.Rng) -> Sheet {
  var text = ""
  for line in printer.sheet_text(sheet).lines() {
    if line.cut(' ') is ("styles" | "conditions", some(list)) {
      var names = list.split(',').map(name => "{name.trim()}")
      rng.shuffle(edit names)
      text.add("{line.cut(' ').0} {names.join(", ")}\n")
    } else {
      text.add("{line}\n")
    }
  }

  parser.parse(text)
}

fn random_selector(edit rng: random.Rng, condition_count: Int, max_terms: Int = 3) -> Selector {
  var made = Selector {}
  if condition_count == 0 { return made }
  for _ in 0..rng.below(max_terms + 1) {
    bit = u32(1) << rng.below(condition_count)
    if rng.below(3) == 0 { made.off |= bit } else { made.on |= bit }
  }

  made
}

pub fn numbers(count: Size) -> List<Size> { List.filled_by(count, i => i) }

fn is_on(bits: u32, condition: Int) -> Bool { (bits >> condition) & 1 == 1 }

pub fn applies(terms: Selector, state: u32) -> Bool {
  for c in 0..8 {
    if is_on(terms.on, c) and not is_on(state, c) { return false }
    if is_on(terms.off, c) and is_on(state, c) { return false }
  }

  true
}

fn permits(constraint: Constraint, state: u32) -> Bool {
  match constraint {
    :forbid(terms) => not applies(terms, state)
    :exactly_one(group) => group.count(c => is_on(state, c)) == 1
    :at_most_one(group) => group.count(c => is_on(state, c)) <= 1
  }
}

pub fn allowed_states(of: Sheet) -> List<u32> {
  List
    .filled_by(1 << of.conditions.size, state => u32(state))
    .filter(state => of.constraints.all(constraint => permits(constraint, state)))
}

// Returns the position of the winning rule, and of the declaration within it.
pub fn winner(of: Sheet, style: Size, property: Size, state: u32) -> (Size, Size)? {
  var best: (Size, Size)? = none, best_rank = (false, 0)
  for position, rule in of.rules {
    if not rule.styles.has(style) or not applies(rule.selector, state) { continue }
    terms = rule.selector.on.count_ones() + rule.selector.off.count_ones()
    for slot, declaration in rule.declarations {
      if declaration.property == property and (declaration.is_important, terms) >= best_rank {
        best = (position, slot)
        best_rank = (declaration.is_important, terms)
      }
    }
  }

  best
}

pub fn value(of: Sheet, style: Size, property: Size, state: u32) -> Size? {
  (position, slot) = try winner(of, style, property, state)
  of.rules[position].declarations[slot].value
}

pub fn all_values(of: Sheet) -> List<Size?> {
  var found = List<Size?>()
  for state in allowed_states(of) {
    for style in 0..of.styles.size {
      for property in 0..of.properties.size { found.push(value(of, style, property, state)) }
    }
  }

  found
}

pub fn are_related(a: Str, b: Str) -> Bool {
  (a.starts_with("{b}-") and a != "{b}-") or (b.starts_with("{a}-") and b != "{a}-")
}

// They're related, or are parts of one shorthand that's among the names.
pub fn are_rivals(names: [Text], a: Str, b: Str) -> Bool {
  are_related(a, b)
    or (a != b and names.any(third => a.starts_with("{third}-") and b.starts_with("{third}-")))
}

pub fn has_rival(of: Sheet, property: Size) -> Bool {
  of.properties.any(other => are_rivals(of.properties, of.properties[property], other))
}

fn winning_rank(of: Sheet, style: Size, property: Size, state: u32) -> (Bool, Int, Size, Size)? {
  (position, slot) = try winner(of, style, property, state)
  rule = of.rules[position]
  terms = rule.selector.on.count_ones() + rule.selector.off.count_ones()
  (rule.declarations[slot].is_important, terms, position, slot)
}

// What a property's winner says, and where. Of two, the one with the greater rank is higher.
pub data Outcome { value: Text, line: Int, rank: (Bool, Int, Size, Size) }

pub fn look_up(of: Sheet, style: Size, property: Text, state: u32) -> Outcome? {
  rank = try winning_rank(of, style, try of.properties.find(property), state)
  declaration = of.rules[rank.2].declarations[rank.3]
  Outcome { value: of.values[declaration.value], line: declaration.line, rank }
}

// Given a state of the conditions in `names`, returns the sheet's own that has the same ones on.
pub fn state_in(of: Sheet, names: [Text], state: u32) -> u32 {
  var own = u32(0)
  for c, name in names {
    if is_on(state, c) and of.conditions.find(name) is some(at) { own |= u32(1) << at }
  }

  own
}

// Says which of each two rivals ranks higher, wherever both are set.
pub fn all_contests(of: Sheet) -> List<Bool> {
  var rivals = List<(Size, Size)>(), found = List<Bool>()
  for a, name in of.properties {
    for b, other in of.properties[..a] {
      if are_rivals(of.properties, name, other) { rivals.push((a, b)) }
    }
  }

  for state in allowed_states(of) {
    for style in 0..of.styles.size {
      for (a, b) in rivals {
        own = winning_rank(of, style, a, state) else continue
        other = winning_rank(of, style, b, state) else continue
        found.push(own > other)
      }
    }
  }

  found
}

// Returns the places of the declarations that win somewhere.
pub fn all_winners(of: Sheet) -> Set<(Size, Size)> {
  var found = Set<(Size, Size)>()
  for state in allowed_states(of) {
    for style in 0..of.styles.size {
      for property in 0..of.properties.size {
        if winner(of, style, property, state) is some(place) { found.add(place) }
      }
    }
  }

  found
}
