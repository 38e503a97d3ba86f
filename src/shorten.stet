// Shortens a rule list by small edits, each of which the draft accepts only if it changes no value.
//
// Dropping a condition or moving a rule changes how it ranks, so no edit is assumed to be safe. The
// result is one that none of these edits improves, which may not be the shortest possible.
//
// The draft takes each property alone, so it can't see an edit that puts `padding` below
// `padding-left`. Properties with a rival lose only their dead declarations. The rest keep their
// terms, their importance and, in each style, their order, until the list is grouped by style.
//
// The two steps keep ranks for different reasons, so each has its own check in rank_checks/. The
// edits drop declarations but keep the order of the rest, which takes no states to check. Grouping
// changes the order but keeps every declaration, which lets its check pair each with its copy.
import parallel
import ./alike { mix }
import ./cascade { Position, priority }
import ./draft { Draft, Move }
import ./equivalence
import ./grouping/grouping
import ./grouping/reach
import ./meaning { have_same_header, have_same_ranks, have_same_values }
import ./rank_checks/after_editing
import ./rank_checks/after_grouping
import ./rivals { Rivals }
import ./sheet { Declaration, Property, Rule, Sheet, Style, Value }
import ./survey { Survey }

pub fn shorten(survey: Survey) -> Sheet {
  // These hold because the answer is checked. That the checks never fail is only tested.
  claim have_same_header(survey.sheet, result) and have_same_values(survey.sheet, result)
  claim have_same_ranks(survey.sheet, result)
  claim result.rules.size <= survey.sheet.rules.size
  claim result.rules.sum(rule => rule.declarations.size)
    <= survey.sheet.rules.sum(rule => rule.declarations.size)

  ungrouped = edited(survey)
  (is_kept, short) = parallel.both_complete(
    () => after_editing.are_kept(survey, ungrouped),
    () => grouping.by_style(ungrouped, reach.space_for(ungrouped)),
  )
  if not is_kept { panic("shortening changed a related declaration") }

  (has_values, has_ranks) = parallel.both_complete(
    () => equivalence.are_equivalent(survey, short),
    () => after_grouping.are_kept(ungrouped, short),
  )
  if not has_values { panic("shortening changed a value") }
  if not has_ranks { panic("grouping changed a rank") }
  if short.rules.size > survey.sheet.rules.size
      or short.declaration_count() > survey.sheet.declaration_count() {
    panic("shortening made the list longer")
  }

  short
}

fn edited(survey: Survey) -> Sheet {
  var short = copy survey.sheet
  rivals = Rivals.new(short.properties)
  is_kept = kept_declarations(survey, rivals)
  for position, edit rule in short.rules {
    for slot in reverse 0..rule.declarations.size {
      if not is_kept[position][slot] { rule.declarations.remove(slot) }
    }
  }

  // A pass empties a rule to remove it, so that positions stay as the draft knows them. Terms are
  // dropped last, because rules that have lost different ones can't be joined.
  var trial = Draft.new(survey, entry => is_kept[entry.rule][entry.slot])
  var length = length_of(short.rules)
  loop {
    drop_declarations(edit short.rules, edit trial, rivals)
    drop_importance(edit short.rules, edit trial, rivals)
    join_across_styles(edit short.rules, edit trial, rivals)
    join_within_styles(edit short.rules, edit trial, rivals)
    share_declarations(edit short.rules, edit trial, rivals, survey.sheet.rules.size)
    drop_terms(edit short.rules, edit trial, rivals)
    before = replace(edit length, length_of(short.rules))
    if length == before { break }
  }

  short.rules.retain(rule => rule.declarations.size > 0)
  short
}

// Every edit lowers this, since it removes a declaration, or else removes a rule, a term or an
// `!important` and adds nothing.
fn length_of(rules: [Rule]) -> (Int, Int) {
  var declarations = 0, others = 0
  for rule in rules {
    if rule.declarations.is_empty() { continue }
    declarations += rule.declarations.size
    others += 1 + rule.selector.term_count() + rule.declarations.count(one => one.is_important)
  }

  (declarations, others)
}

// With just these, no rule sets a property twice, as a draft requires. A dead default is left for
// drop_declarations, because it reads better to keep it and drop a later rule that repeats it.
fn kept_declarations(survey: Survey, rivals: Rivals) -> List<List<Bool>> {
  var is_kept = survey.live_declarations()
  for position, rule in survey.sheet.rules {
    if rule.selector.term_count() > 0 { continue }
    var counts = Map<Property, Int>()
    for declaration in rule.declarations { counts.increment(declaration.property) }
    for slot, declaration in rule.declarations {
      if rivals.has(declaration) { continue }
      if counts.get(declaration.property) == 1 { is_kept[position][slot] = true }
    }
  }

  is_kept
}

// Later rules are tried first, since they tend to be patches on earlier ones.
fn drop_declarations(edit rules: [Rule], edit trial: Draft, rivals: Rivals) {
  for position in reverse 0..rules.size {
    edit rule = rules[position]
    for slot in reverse 0..rule.declarations.size {
      if rivals.has(rule.declarations[slot]) { continue }
      if trial.remove(position, rule, rule.declarations[slot]) { rule.declarations.remove(slot) }
    }
  }
}

fn drop_importance(edit rules: [Rule], edit trial: Draft, rivals: Rivals) {
  for position, edit rule in rules {
    for slot in 0..rule.declarations.size {
      if not rule.declarations[slot].is_important or rivals.has(rule.declarations[slot]) {
        continue
      }

      quiet = priority(false, rule.selector.term_count(), position)
      var moves = List<Move>()
      trial.plan(edit moves, position, rule, rule.declarations[slot], quiet)
      if trial.move_all(edit moves) { rule.declarations[slot].is_important = false }
    }
  }
}

// This also merges `when a and b` with `when a and not b`: one widens, and the other then goes.
fn drop_terms(edit rules: [Rule], edit trial: Draft, rivals: Rivals) {
  for position, edit rule in rules {
    if rule.declarations.size > 0 and not rivals.any_in(rule) { trial.widen(position, edit rule) }
  }
}

// What a declaration says, apart from where it was written.
type Setting = (Property, Value, Bool)

fn setting(of: Declaration) -> Setting { (of.property, of.value, of.is_important) }

fn setting_hash(of: Declaration) -> u64 {
  mix(u64(of.property).rotate_left(32), u64(2 * of.value + Int(of.is_important) + 1))
}

// Joins rules that differ only in their styles.
fn join_across_styles(edit rules: [Rule], edit trial: Draft, rivals: Rivals) {
  join_alike(
    edit rules,
    settings_hash,
    (a, b) => have_same_settings(a, b, rivals),
    (edit all, earlier, between, later) => {
      // A style that has both rules would lose one copy of each declaration.
      if rivals.any_in(all[later]) and all[later].shares_style(all[earlier]) { return none }
      kept = try bring_together(all, edit trial, rivals, earlier, between, later)
      all[kept].styles = styles_of(all, [earlier, later])
      all[later].declarations.clear()
      all[kept].declarations = all[earlier].declarations.take()
      kept
    },
  )
}

fn settings_hash(rule: Rule) -> u64 {
  var sum = u64(0)
  for declaration in rule.declarations { sum +%= setting_hash(declaration) }
  sum
}

fn have_same_settings(a: Rule, b: Rule, rivals: Rivals) -> Bool {
  a.declarations.map(setting).sorted() == b.declarations.map(setting).sorted()
    and rivals.among(a.declarations) == rivals.among(b.declarations)
}

// Joins rules that differ only in their declarations.
fn join_within_styles(edit rules: [Rule], edit trial: Draft, rivals: Rivals) {
  join_alike(
    edit rules,
    styles_hash,
    (a, b) => a.styles == b.styles,
    (edit all, earlier, between, later) => {
      if all[later].declarations.any(one => trial.sets(earlier, all[earlier], one.property)) {
        return none
      }

      kept = try bring_together(all, edit trial, rivals, earlier, between, later)
      var declarations = all[earlier].declarations.take()
      declarations.append(all[later].declarations.take())
      all[kept].declarations = declarations
      kept
    },
  )
}

fn styles_hash(rule: Rule) -> u64 {
  var hash = u64(0)
  for style in rule.styles { hash = mix(hash, u64(style + 1)) }
  hash
}

// Offers `join` each rule with the latest one before it that has the same selector and is alike,
// and the rules that are left between them. If it joins them, it returns the position that it kept.
// The earlier one may have taken in thousands of others, so `join` mustn't go through all of it.
inline fn join_alike(
  edit rules: [Rule],
  hash: fn(Rule) -> u64,
  are_alike: fn(Rule, Rule) -> Bool,
  join: fn(edit [Rule], Position, [Position], Position) -> Position?,
) {
  var positions = List<Position>()
  for position, rule in rules {
    if rule.declarations.size > 0 { positions.push(position) }
  }

  groups = alike.firsts(
    positions,
    at => mix(hash(rules[at]), rules[at].selector.word()),
    (a, b) => rules[a].selector == rules[b].selector and are_alike(rules[a], rules[b]),
  )

  var latest = copy positions, remaining = List<Position>()
  for at, group in groups {
    (earlier, later) = (latest[group], positions[at])
    if group != at {
      place = remaining.partition_point(position => position < earlier)
      kept = join(edit rules, earlier, remaining[place + 1..], later)
      if kept == earlier { continue }
      if kept == later {
        rules[later].line = rules[earlier].line
        remaining.remove(place)
      }
    }

    latest[group] = later
    remaining.push(later)
  }
}

// Tries ranking each of the two rules in the place of the other, and returns the place that worked.
fn bring_together(
  rules: [Rule],
  edit trial: Draft,
  rivals: Rivals,
  earlier: Position,
  between: [Position],
  later: Position,
) -> Position? {
  terms = rules[earlier].selector.term_count()
  var moves = List<Move>()
  for (kept, moved) in [(earlier, later), (later, earlier)] {
    rule = rules[moved]
    if rivals.any_in(rule) and between.any(at => rivals.is_in_way(rules[at], rule)) { continue }
    moves.clear()
    for declaration in rule.declarations {
      to = priority(declaration.is_important, terms, kept)
      trial.plan(edit moves, moved, rule, declaration, to)
    }

    if trial.move_all(edit moves) { return kept }
  }

  none
}

// A new rule, which ranks at its host's position until it's put in the list.
data Guest { host: Position, rule: Rule }

// Moves declarations that several styles repeat into one rule for them all. That can add a rule, so
// it's done only where it saves more declarations than it adds rules, and never past `max_rules`.
fn share_declarations(edit rules: List<Rule>, edit trial: Draft, rivals: Rivals, max_rules: Int) {
  var rule_count = rules.count(rule => rule.declarations.size > 0), guests = List<Guest>()
  for members, repeated in repeats(rules) {
    for host in [members[0], members[members.size - 1]] {
      var movable = repeated.filter(declaration => {
        var alone = moves_to(host, trial, rules, members, [declaration])
        trial.would_accept(edit alone)
      })

      if not keeps_order(host, rivals, rules, members, movable) {
        movable.retain(declaration => not rivals.has(declaration))
      }

      growth = 1 - members.count(member => rules[member].declarations.size == movable.size)
      saving = movable.size * (members.size - 1)
      if movable.is_empty() or saving <= growth or rule_count + growth > max_rules { continue }

      var moves = moves_to(host, trial, rules, members, movable)
      if not trial.move_all(edit moves) {
        panic("properties are independent, so what can move alone can move together")
      }

      Rule { selector, line, .. } = rules[members[0]]
      shared = Rule { styles: styles_of(rules, members), selector, declarations: movable, line }
      moved = Set.of(shared.declarations.map(declaration => declaration.property))
      for member in members {
        rules[member].declarations.retain(declaration => not moved.has(declaration.property))
      }

      guests.push(Guest { host, rule: shared })
      rule_count += growth
      break
    }
  }

  if guests.size > 0 { insert_guests(edit rules, edit trial, guests) }
}

// Says whether the rivals among these declarations can all go just before the host. They only ever
// go before a first member, and groups come in the order of those, so they pass no such guest.
fn keeps_order(
  host: Position,
  rivals: Rivals,
  rules: [Rule],
  members: [Position],
  declarations: [Declaration],
) -> Bool {
  moved = rivals.among(declarations)
  moved.is_empty()
    or (host == members[0] and members.all(member => {
      rivals.among(rules[member].declarations).first_items(moved.size) == moved
        and not rules[host..member].any(other => rivals.is_in_way(other, rules[member]))
    }))
}

fn moves_to(
  host: Position,
  trial: Draft,
  rules: [Rule],
  members: [Position],
  declarations: [Declaration],
) -> List<Move> {
  var moves = List<Move>()
  for declaration in declarations {
    to = priority(declaration.is_important, rules[host].selector.term_count(), host)
    for member in members {
      trial.plan(edit moves, member, rules[member], declaration, to)
    }
  }

  moves
}

// A guest has no property in common with its host, so it can go just before it.
fn insert_guests(edit rules: List<Rule>, edit trial: Draft, take guests: List<Guest>) {
  guests.sort_by(guest => guest.host)

  // What was at position p is now at places[p], unless a guest took it.
  var places = List<Position>(), taken = Map<(Position, Property), Position>()
  var merged = List<Rule>(), next = 0
  merged.reserve_exact(rules.size + guests.size)
  for position, rule in take rules.take() {
    while next < guests.size and guests[next].host == position {
      for one in guests[next].rule.declarations { taken[(position, one.property)] = merged.size }
      merged.push(guests[next].rule)
      next += 1
    }

    places.push(merged.size)
    merged.push(rule)
  }

  trial.renumber((position, property) => taken.get((position, property)) else places[position])
  rules = merged
}

// Finds the declarations that appear under one selector in several rules, grouped by those rules.
// The groups are in the order of their first rules.
fn repeats(rules: [Rule]) -> Map<List<Position>, List<Declaration>> {
  var places = List<(Position, read Declaration)>()
  for position, rule in rules {
    for declaration in rule.declarations { places.push((position, declaration)) }
  }

  firsts = alike.firsts(
    places,
    place => mix(setting_hash(place.1), rules[place.0].selector.word()),
    (a, b) => rules[a.0].selector == rules[b.0].selector and setting(a.1) == setting(b.1),
  )

  var echoes = List<(Size, Position)>()
  for at, first in firsts {
    if first != at { echoes.push((first, places[at].0)) }
  }

  echoes.sort_by_int(echo => echo.0)
  var groups = Map<List<Position>, List<Declaration>>()
  for same in echoes.chunks_by(echo => echo.0) {
    (position, declaration) = places[same[0].0]
    var members: List<Position> = [position]
    for echo in same { members.push(echo.1) }
    groups.get_or_insert(members, []).push(declaration)
  }

  groups
}

fn styles_of(rules: [Rule], members: [Position]) -> List<Style> {
  var styles = members.flat_map(member => rules[member].styles).sorted()
  styles.dedup()
  styles
}
