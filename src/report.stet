// Words the answers for people.
import io
import parallel
import unicode
import ./cascade { Cascade, Entry }
import ./changes { Changes, Match, Upset }
import ./contrast { Contrast, Difference }
import ./dead
import ./difference { Comparison }
import ./meaning { look_the_same }
import ./parser
import ./phrases { Phrases }
import ./printer
import ./region { Region }
import ./selector { Selector, State }
import ./sheet { Declaration, Sheet, Style, unset_text }
import ./shorten
import ./survey { Survey }
import ./transcript

// The differences can run to hundreds of megabytes, so they're printed in pieces of about this
// size.
const piece_bytes = 1 << 16

pub fn everything(survey: Survey, print: fn([u8]) fails io.Error) {
  (comparisons, (dead_text, short_text)) = parallel.both_complete(
    () => difference.compare_all(survey, survey.sheet.all_styles()),
    () => (dead_rules(survey), shortened(survey)),
  )

  print("{dead_text}\n")
  differences(survey, comparisons, print)
  print("\n{short_text}")
}

// Shows each style's properties in one state, with the lines that they come from.
pub fn state_table(sheet: Sheet, state: State) -> Text {
  ranked = Cascade.new(sheet)
  var rows = List<List<Text>>()
  for style, style_name in sheet.styles {
    var label = style_name
    for property, property_name in sheet.properties {
      entry = ranked.winner(style, property, state) else continue
      rows.push([label, "{property_name}: {sheet.values[entry.value]}", "line {entry.line}"])
      label = ""
    }

    if not label.is_empty() { rows.push([label, "nothing is set"]) }
  }

  unicode.format_table(rows, [])
}

pub fn dead_rules(survey: Survey) -> Text {
  sheet = survey.sheet
  findings = dead.find(survey)
  whole = findings.filter(finding => finding.is_whole_rule)
  var text = "Dead rules: {whole.size} of {sheet.rules.size}\n"
  for finding in whole {
    rule = sheet.rules[finding.rule]
    text.add("  line {rule.line}: {printer.rule_text(sheet, rule)}\n")
    text.add("    {cause_of_death(finding.losers)}\n")
  }

  partial = findings.filter(finding => not finding.is_whole_rule)
  if partial.is_empty() { return text }
  text.add("\nDead declarations in other rules: {partial.sum(finding => finding.losers.size)}\n")
  for finding in partial {
    for loser in finding.losers {
      declaration = sheet.rules[finding.rule].declarations[loser.slot]
      text.add("  line {declaration.line}: {printer.declaration_text(sheet, declaration)}\n")
      text.add("    {cause_of_death([loser])}\n")
    }
  }

  text
}

fn cause_of_death(losers: [dead.Loser]) -> Text {
  if losers.is_empty() { return "sets nothing" }
  var lines = losers.flat_map(loser => loser.beaten_by)
  lines.sort()
  lines.dedup()
  if lines.is_empty() { return "matches no allowed state" }
  noun = if lines.size == 1 { "line" } else { "lines" }
  "always beaten by {noun} {lines.map(line => "{line}").join(", ")}"
}

// Sums up each pair of styles in a line, and then lists the differences.
pub fn differences(survey: Survey, comparisons: [Comparison], print: fn([u8]) fails io.Error) {
  if comparisons.is_empty() {
    print("There are no two styles to compare.\n")
    return
  }

  sheet = survey.sheet
  allowed = sheet.allowed().count()
  var text = "Differences in {count_text(allowed, "allowed state")}, closest pair first\n"
  for pair in comparisons {
    text.add("  {pair_name(sheet, pair)} {verdict(sheet, pair)}\n")
  }

  phrases = Phrases.new(sheet)
  for pair in comparisons {
    if pair.contrasts.is_empty() { continue }
    text.add("\n{pair_name(sheet, pair)}\n")
    left = Party { survey, style: pair.left, label: "in {sheet.styles[pair.left]}" }
    right = Party { survey, style: pair.right, label: "in {sheet.styles[pair.right]}" }
    for contrast in pair.contrasts {
      for found in contrast.differences {
        add_difference(edit text, phrases, left, right, contrast, found)
        if text.size < piece_bytes { continue }
        print(text)
        text.clear()
      }
    }
  }

  print(text)
}

fn pair_name(sheet: Sheet, pair: Comparison) -> Text {
  "{sheet.styles[pair.left]} and {sheet.styles[pair.right]}"
}

fn verdict(sheet: Sheet, pair: Comparison) -> Text {
  if pair.contrasts.is_empty() { return "are identical" }
  names = pair.contrasts.map(found => sheet.properties[found.property])
  extent = "in {count_text(pair.state_count, "state")}: {names.join(", ")}"
  accidents = pair.contrasts.sum(found => found.differences.count(one => one.is_accident))
  if accidents == pair.difference_count() { return "differ ONLY BY ACCIDENT, {extent}" }
  if accidents > 0 { "differ, partly by accident, {extent}" } else { "differ {extent}" }
}

// One of the two styles in a difference. Its label follows its value, as in `navy in cta`.
data Party { survey: read Survey, style: Style, label: Text }

// The two surveys have to number their names alike.
simd fn add_difference(
  edit text: Text,
  phrases: Phrases,
  left: Party,
  right: Party,
  contrast: Contrast,
  found: Difference,
) {
  sheet = left.survey.sheet
  own = left.survey.winner(left.style, contrast.property, found.example)
  other = right.survey.winner(right.style, contrast.property, found.example)
  text.add("  {sheet.properties[contrast.property]}: ")
  text.add("{value_text(sheet, own)} {left.label}, {value_text(sheet, other)} {right.label}\n")
  add_when_lines(
    edit text,
    phrases,
    found.end - found.start,
    at => contrast.selector(found.start + at),
  )
  add_example(edit text, sheet, found.example)
  text.add(" ({source_text(own)} against {source_text(other)})\n")
  if found.is_accident {
    text.add("    accident: both styles have both rules, and rank them differently\n")
  }
}

inline fn add_when_lines(
  edit text: Text,
  phrases: Phrases,
  count: Size,
  terms_at: fn(Size) -> Selector,
) {
  if terms_at(0) == Selector {} {
    text.add("    in every state\n")
    return
  }

  for at in 0..count {
    text.add(if at == 0 { "    when " } else { "      or " })
    phrases.add_to(edit text, terms_at(at))
    text.push('\n')
  }
}

fn value_text(sheet: Sheet, winner: Entry?) -> Text {
  if winner is some(entry) { sheet.values[entry.value] } else { unset_text }
}

fn source_text(winner: Entry?) -> Text {
  if winner is some(entry) { "line {entry.line}" } else { "no rule" }
}

// Names the conditions that are on, as the show command takes them.
fn add_example(edit text: Text, sheet: Sheet, state: State) {
  text.add("    see it with:")
  if state == 0 { text.add(" all conditions off") }
  var left = state
  while left != 0 {
    text.add(" {sheet.conditions[left.trailing_zeros()]}")
    left &= left - 1
  }
}

fn count_text(count: Int, noun: Str) -> Text {
  "{count.with_commas()} {noun}{if count == 1 { "" } else { "s" }}"
}

// Sums up each style in a line, and then lists what changed.
pub fn changes(before: Survey, after: Survey, found: Changes, print: fn([u8]) fails io.Error) {
  print("Compared in {count_text(found.state_count, "state")} that both files allow\n")
  for style, matched in found.matches {
    if matched is some(own) {
      print("  {match_name(before, after, style, own)} {match_verdict(before.sheet, own)}\n")
    } else {
      print("  {before.sheet.styles[style]} was removed\n")
    }
  }

  for style in found.added { print("  {after.sheet.styles[style]} was added\n") }

  phrases = Phrases.new(before.sheet)
  if not found.allows_the_same() { print("\nAllowed states\n") }
  if found.only_before is some(states) { print(only_in_text(before.sheet, phrases, states, "old")) }
  if found.only_after is some(states) { print(only_in_text(after.sheet, phrases, states, "new")) }
  for style, matched in found.matches {
    some(own) = matched else continue
    if own.is_unchanged() { continue }
    print("\n{match_name(before, after, style, own)}\n")
    was = Party { survey: before, style, label: "before" }
    now = Party { survey: after, style: own.partner, label: "now" }
    for contrast in own.contrasts {
      for one in contrast.differences {
        var text = ""
        add_difference(edit text, phrases, was, now, contrast, one)
        print(text)
      }
    }

    for upset in own.upsets { print(upset_text(after, phrases, own.partner, upset)) }
  }
}

fn match_name(before: Survey, after: Survey, style: Style, matched: Match) -> Text {
  name = before.sheet.styles[style]
  partner = after.sheet.styles[matched.partner]
  if name == partner { name } else { "{name} as {partner}" }
}

fn match_verdict(sheet: Sheet, matched: Match) -> Text {
  if matched.is_unchanged() { return "is unchanged" }
  names = matched.properties().map(property => sheet.properties[property])
  "changed in {count_text(matched.state_count, "state")}: {names.join(", ")}"
}

fn only_in_text(sheet: Sheet, phrases: Phrases, states: Region, file: Str) -> Text {
  heading = "{count_text(states.state_count, "state")} only in the {file} file"
  "  {heading}\n{region_text(sheet, phrases, states)}\n"
}

// Leaves the example's line open.
fn region_text(sheet: Sheet, phrases: Phrases, states: Region) -> Text {
  var text = ""
  add_when_lines(edit text, phrases, states.selectors.size, at => states.selectors[at])
  add_example(edit text, sheet, states.example)
  text
}

fn upset_text(after: Survey, phrases: Phrases, partner: Style, upset: Upset) -> Text {
  sheet = after.sheet
  higher = after.winner(partner, upset.higher, upset.states.example)
  lower = after.winner(partner, upset.lower, upset.states.example)
  heading = "{sheet.properties[upset.higher]} now outranks {sheet.properties[upset.lower]}"
  sources = "{source_text(higher)} over {source_text(lower)}"
  "  {heading}\n{region_text(sheet, phrases, upset.states)} ({sources})\n"
}

// The heading is a comment, so the whole text can be read as a sheet.
pub fn shortened(survey: Survey) -> Text {
  // This holds because the text is read back. That the check never fails is only tested.
  claim parser.parse(result) returns kept and look_the_same(survey.sheet, kept)

  short = shorten.shorten(survey)
  heading = "// Shortened from {size_text(survey.sheet)} to {size_text(short)}."
  text = "{heading}\n{printer.sheet_text(short)}"
  kept = parser.parse(text) catch _ { panic("the shortened list can't be read back") }
  if not transcript.is_faithful(short, kept) { panic("printing changed the shortened list") }
  proof transcript.looks_carry_over(survey.sheet, short, kept)
  text
}

fn size_text(sheet: Sheet) -> Text {
  "{count_text(sheet.rules.size, "rule")} ({count_text(sheet.declaration_count(), "declaration")})"
}
