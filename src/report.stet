// Words the answers for people.
import unicode
import ./cascade { Cascade, Entry }
import ./dead
import ./printer
import ./selector { State }
import ./sheet { Declaration, Sheet }

// Shows each style's properties in one state, with the lines that they come from.
pub fn state_table(sheet: Sheet, state: State) -> Text {
  ranked = Cascade.new(sheet)
  var rows = List<List<Text>>()
  for style, style_name in sheet.styles {
    var label = style_name
    for property, property_name in sheet.properties {
      entry = cascade.winner(ranked.stack(style, property), state) else continue
      line = declaration_of(sheet, entry).line
      rows.push([label, "{property_name}: {sheet.values[entry.value]}", "line {line}"])
      label = ""
    }

    if not label.is_empty() { rows.push([label, "nothing is set"]) }
  }

  unicode.format_table(rows, [])
}

pub fn dead_rules(sheet: Sheet) -> Text {
  findings = dead.find(sheet)
  whole = findings.filter(finding => finding.is_whole_rule)
  var text = "Dead rules: {whole.size} of {sheet.rules.size}\n"
  for finding in whole {
    rule = sheet.rules[finding.rule]
    text.add("  line {rule.line}: {printer.rule_text(sheet, rule)}\n")
    text.add("    {cause_of_death(sheet, finding.losers)}\n")
  }

  partial = findings.filter(finding => not finding.is_whole_rule)
  if partial.is_empty() { return text }
  text.add("\nDead declarations in other rules: {partial.sum(finding => finding.losers.size)}\n")
  for finding in partial {
    for loser in finding.losers {
      declaration = sheet.rules[finding.rule].declarations[loser.slot]
      text.add("  line {declaration.line}: {printer.declaration_text(sheet, declaration)}\n")
      text.add("    {cause_of_death(sheet, [loser])}\n")
    }
  }

  text
}

fn cause_of_death(sheet: Sheet, losers: [dead.Loser]) -> Text {
  if losers.is_empty() { return "sets nothing" }
  var lines =
    losers.flat_map(loser => loser.beaten_by.map(entry => declaration_of(sheet, entry).line))
  lines.sort()
  lines.dedup()
  if lines.is_empty() { return "matches no allowed state" }
  noun = if lines.size == 1 { "line" } else { "lines" }
  "always beaten by {noun} {lines.map(line => "{line}").join(", ")}"
}

fn declaration_of(sheet: Sheet, entry: Entry) -> Declaration {
  sheet.rules[entry.rule].declarations[entry.slot]
}
