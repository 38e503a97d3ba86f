// Words the answers for people.
import unicode
import ./cascade { Cascade, Entry }
import ./selector { State }
import ./sheet { Declaration, Sheet }

// Shows each style's properties in one state, with the lines that they come from.
pub fn state_table(sheet: Sheet, state: State) -> Text {
  ranked = Cascade.new(sheet)
  var rows = List<List<Text>>()
  for style, style_name in sheet.styles {
    var label = style_name
    for property, property_name in sheet.properties {
      entry = cascade.winner(ranked.stack(style, property), state) else continue
      line = declaration_of(sheet, entry).line
      rows.push([label, "{property_name}: {sheet.values[entry.value]}", "line {line}"])
      label = ""
    }

    if not label.is_empty() { rows.push([label, "nothing is set"]) }
  }

  unicode.format_table(rows, [])
}

fn declaration_of(sheet: Sheet, entry: Entry) -> Declaration {
  sheet.rules[entry.rule].declarations[entry.slot]
}
