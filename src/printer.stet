// Writes sheets and their parts in the notation that the parser reads.
import ./selector { Condition, Selector }
import ./sheet { Constraint, Declaration, Rule, Sheet }

pub fn sheet_text(sheet: Sheet) -> Text {
  var text = ""
  if sheet.styles.size > 0 { text.add("styles {sheet.styles.join(", ")}\n") }
  if sheet.conditions.size > 0 { text.add("conditions {sheet.conditions.join(", ")}\n") }
  for constraint in sheet.constraints { text.add("{constraint_text(sheet, constraint)}\n") }
  for at, rule in sheet.rules {
    if at == 0 or rule.styles != sheet.rules[at - 1].styles { text.add("\n") }
    text.add("{rule_text(sheet, rule)}\n")
  }

  text
}

pub fn rule_text(sheet: Sheet, rule: Rule) -> Text {
  body = rule.declarations.map(declaration => declaration_text(sheet, declaration)).join("; ")
  head = rule_head(sheet, rule)
  if body.is_empty() { "{head} \{}" } else { "{head} \{ {body} }" }
}

fn rule_head(sheet: Sheet, rule: Rule) -> Text {
  styles = if rule.styles.size == sheet.styles.size and rule.styles.size > 1 {
    "all"
  } else {
    rule.styles.map(style => sheet.styles[style]).join(", ")
  }

  if rule.selector.term_count() == 0 { return styles }
  "{styles} when {selector_text(sheet, rule.selector)}"
}

pub fn declaration_text(sheet: Sheet, declaration: Declaration) -> Text {
  suffix = if declaration.is_important { " !important" } else { "" }
  "{sheet.properties[declaration.property]}: {sheet.values[declaration.value]}{suffix}"
}

pub fn selector_text(sheet: Sheet, selector: Selector) -> Text {
  selector.terms()
    .map(term => "{if term.is_on { "" } else { "not " }}{sheet.conditions[term.condition]}")
    .join(" and ")
}

fn constraint_text(sheet: Sheet, constraint: Constraint) -> Text {
  match constraint {
    :forbid(terms) => "never {selector_text(sheet, terms)}"
    :exactly_one(group) => "one of {group_text(sheet, group)}"
    :at_most_one(group) => "at most one of {group_text(sheet, group)}"
  }
}

fn group_text(sheet: Sheet, group: [Condition]) -> Text {
  group.map(condition => sheet.conditions[condition]).join(", ")
}
