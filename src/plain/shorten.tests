// The slow twin of src/shorten.stet. It tries the same edits in the same order, with a new slow
// draft for each pass, so the two have to give the very same list.
import ./dead
import ./draft { Draft, Placed }
import ./equivalence
import ./grouping
import ./selectors
import ../cascade { Cascade, Position }
import ../mask { Mask }
import ../model
import ../selector { Selector }
import ../sheet { Declaration, Property, Rule, Sheet, Style, Value }

// The properties that are related to any other, or are parts of one shorthand with any.
type Rivals = Set<Property>

pub fn shorten(original: Sheet) -> Sheet {
  allowed = original.allowed()
  var short = copy original
  rivals = Set.of(model.numbers(original.properties.size).filter(p => model.has_rival(original, p)))
  drop_dead(edit short, allowed, rivals)

  // This ends, since each edit removes a declaration, or else removes something and adds nothing.
  // Terms are dropped last, because rules that have lost different ones can't be joined.
  loop {
    before = copy short.rules
    run_pass(edit short, allowed, rivals, drop_declarations)
    run_pass(edit short, allowed, rivals, drop_importance)
    run_pass(edit short, allowed, rivals, join_across_styles)
    run_pass(edit short, allowed, rivals, join_within_styles)
    run_pass(edit short, allowed, rivals, (edit rules, edit trial, _) => {
      share_declarations(edit rules, edit trial, rivals, original.rules.size)
    })

    run_pass(edit short, allowed, rivals, drop_terms)
    if short.rules == before { break }
  }

  if not equivalence.are_equivalent(original, short) { panic("shortening changed a value") }
  grouping.by_style(short)
}

// Afterward no rule sets a property twice, as a draft requires. A dead default is left for
// drop_declarations, because it reads better to keep it and drop a later rule that repeats it.
fn drop_dead(edit sheet: Sheet, allowed: Mask, rivals: Rivals) {
  is_live = dead.live_declarations(sheet, allowed, Cascade.new(sheet))
  for position, edit rule in sheet.rules {
    var counts = Map<Property, Int>()
    for declaration in rule.declarations { counts.increment(declaration.property) }
    for slot in reverse 0..rule.declarations.size {
      is_only = counts.get(rule.declarations[slot].property) == 1
      is_default = is_only
        and rule.selector.term_count() == 0
        and not rivals.has(rule.declarations[slot].property)
      if not is_live[position][slot] and not is_default { _ = rule.declarations.remove(slot) }
    }
  }
}

// A pass empties a rule to remove it, so that positions stay as the draft knows them.
fn run_pass(
  edit sheet: Sheet,
  allowed: Mask,
  rivals: Rivals,
  pass: fn(edit List<Rule>, edit Draft, Rivals),
) {
  var trial = Draft.new(sheet, allowed)
  pass(edit sheet.rules, edit trial, rivals)
  sheet.rules.retain(rule => rule.declarations.size > 0)
}

// Later rules are tried first, since they tend to be patches on earlier ones.
fn drop_declarations(edit rules: List<Rule>, edit trial: Draft, rivals: Rivals) {
  for position in reverse 0..rules.size {
    edit rule = rules[position]
    for slot in reverse 0..rule.declarations.size {
      if rivals.has(rule.declarations[slot].property) { continue }
      if trial.replace([part(position, rule, [rule.declarations[slot]])], []) {
        _ = rule.declarations.remove(slot)
      }
    }
  }
}

fn drop_importance(edit rules: List<Rule>, edit trial: Draft, rivals: Rivals) {
  for position, edit rule in rules {
    for slot in 0..rule.declarations.size {
      loud = rule.declarations[slot]
      if not loud.is_important or rivals.has(loud.property) { continue }
      quiet = Declaration { ..loud, is_important: false }
      if trial.replace([part(position, rule, [loud])], [part(position, rule, [quiet])]) {
        rule.declarations[slot] = quiet
      }
    }
  }
}

// This also merges `when a and b` with `when a and not b`: one widens, and the other then goes.
fn drop_terms(edit rules: List<Rule>, edit trial: Draft, rivals: Rivals) {
  for position, edit rule in rules {
    if rival_settings(rule.declarations, rivals).size > 0 { continue }
    for term in reverse rule.selector.terms() {
      wider = Rule { ..rule, selector: selectors.minus(rule.selector, term) }
      if trial.replace(
        [Placed { position, rule: copy rule }],
        [Placed { position, rule: copy wider }],
      ) {
        rule = wider
      }
    }
  }
}

// What a declaration says, apart from where it was written.
type Setting = (Property, Value, Bool)

fn setting(of: Declaration) -> Setting { (of.property, of.value, of.is_important) }

fn rival_settings(declarations: [Declaration], rivals: Rivals) -> List<Setting> {
  declarations.filter(one => rivals.has(one.property)).map(setting)
}

// Some style sets a rival in each of these, so they have to stay in order.
fn are_ordered(a: Rule, b: Rule, rivals: Rivals) -> Bool {
  rival_settings(a.declarations, rivals).size > 0
    and rival_settings(b.declarations, rivals).size > 0
    and Set.of(a.styles).has_any(Set.of(b.styles))
}

// Joins rules that differ only in their styles.
fn join_across_styles(edit rules: List<Rule>, edit trial: Draft, rivals: Rivals) {
  var latest = Map<(Selector, List<Setting>, List<Setting>), Position>()
  for later in 0..rules.size {
    Rule { selector, declarations, .. } = rules[later]
    key = (selector, declarations.map(setting).sorted(), rival_settings(declarations, rivals))
    latest[key] = if latest.get(key) is some(earlier)
        and not are_ordered(rules[earlier], rules[later], rivals) {
      joined = Rule { ..copy rules[earlier], styles: styles_of(rules, [earlier, later]) }
      join(edit rules, edit trial, rivals, earlier, later, joined)
    } else {
      later
    }
  }
}

// Joins rules that differ only in their declarations.
fn join_within_styles(edit rules: List<Rule>, edit trial: Draft, rivals: Rivals) {
  var latest = Map<(Selector, List<Style>), Position>()
  for later in 0..rules.size {
    key = (rules[later].selector, rules[later].styles)
    latest[key] = if latest.get(key) is some(earlier)
        and not compete(rules[earlier], rules[later]) {
      declarations = rules[earlier].declarations + rules[later].declarations
      join(edit rules, edit trial, rivals, earlier, later, Rule {
        ..copy rules[earlier],
        declarations,
      })
    } else {
      later
    }
  }
}

fn compete(a: Rule, b: Rule) -> Bool {
  properties = Set.of(a.declarations.map(declaration => declaration.property))
  b.declarations.any(declaration => properties.has(declaration.property))
}

// Tries the joined rule in the place of each of the two. Returns the position that the next such
// rule should be joined with.
fn join(
  edit rules: List<Rule>,
  edit trial: Draft,
  rivals: Rivals,
  earlier: Position,
  later: Position,
  joined: Rule,
) -> Position {
  both = [earlier, later].map(position => Placed { position, rule: rules[position] })
  for (kept, emptied) in [(earlier, later), (later, earlier)] {
    if rules[earlier + 1..later].any(other => are_ordered(rules[emptied], other, rivals)) {
      continue
    }

    if trial.replace(both, [Placed { position: kept, rule: copy joined }]) {
      rules[kept] = joined
      rules[emptied].declarations.clear()
      return kept
    }
  }

  later
}

// Moves declarations that several styles repeat into one rule for them all. That can add a rule, so
// it's done only where it saves more declarations than it adds rules, and never past `max_rules`.
fn share_declarations(edit rules: List<Rule>, edit trial: Draft, rivals: Rivals, max_rules: Int) {
  var rule_count = rules.size, new_rules = List<Placed>()
  for members, repeated in repeats(rules) {
    template = Rule { ..copy rules[members[0]], styles: styles_of(rules, members) }
    for host in [members[0], members[members.size - 1]] {
      var movable = repeated.filter(declaration => {
        trial.would_accept(parts(rules, members, [declaration]), [
          part(host, template, [declaration]),
        ])
      })

      // Declarations of rivals go only to the first member, and only if none passes another.
      moving = rival_settings(movable, rivals)
      is_in_order = host == members[0] and members.all(member => {
        passed = rules[host..member]
          + new_rules.filter(placed => host < placed.position <= member).map(placed => placed.rule)
        rival_settings(rules[member].declarations, rivals).first_items(moving.size) == moving
          and not passed.any(other => are_ordered(rules[member], other, rivals))
      })

      if not is_in_order {
        movable.retain(declaration => not rivals.has(declaration.property))
      }

      growth = 1 - members.count(member => rules[member].declarations.size == movable.size)
      saving = movable.size * (members.size - 1)
      if movable.is_empty() or saving <= growth or rule_count + growth > max_rules { continue }

      shared = part(host, template, movable)
      if not trial.replace(parts(rules, members, movable), [shared]) {
        panic("properties are independent, so what can move alone can move together")
      }

      moved = Set.of(movable.map(declaration => declaration.property))
      for member in members {
        rules[member].declarations.retain(declaration => not moved.has(declaration.property))
      }

      new_rules.push(shared)
      rule_count += growth
      break
    }
  }

  // A new rule has no property in common with its host, so it can go just before it.
  new_rules.sort_by(placed => placed.position)
  for placed in reverse new_rules { rules.insert(placed.position, placed.rule) }
}

// Finds the declarations that appear under one selector in several rules, grouped by those rules.
fn repeats(rules: [Rule]) -> Map<List<Position>, List<Declaration>> {
  var places = Map<(Selector, Setting), (Declaration, List<Position>)>()
  for position, rule in rules {
    for declaration in rule.declarations {
      key = (rule.selector, setting(declaration))
      places.get_or_insert(key, (declaration, [])).1.push(position)
    }
  }

  var groups = Map<List<Position>, List<Declaration>>()
  for _, (declaration, members) in places {
    if members.size > 1 { groups.get_or_insert(members, []).push(declaration) }
  }

  groups
}

fn styles_of(rules: [Rule], members: [Position]) -> List<Style> {
  var styles = members.flat_map(member => rules[member].styles).sorted()
  styles.dedup()
  styles
}

fn parts(rules: [Rule], members: [Position], declarations: [Declaration]) -> List<Placed> {
  members.map(member => part(member, rules[member], copy declarations))
}

fn part(position: Position, rule: Rule, take declarations: List<Declaration>) -> Placed {
  Placed {
    position,
    rule: Rule { styles: rule.styles, selector: rule.selector, declarations, line: rule.line },
  }
}
