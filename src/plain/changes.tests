// The slow twin of src/changes.stet and its wording. It writes out what `compare` should print,
// from the model. It takes the sheets as they were read, and looks everything up by name, one state
// at a time.
import ./cover
import ./sets
import ../mask { Mask }
import ../model { Outcome }
import ../printer
import ../selector { Selector }
import ../sheet { Sheet, Style }

// `all` has the conditions and properties of both. `shared` are the states that both allow.
data Versions { before: read Sheet, after: read Sheet, all: Sheet, shared: List<u32> }

// One entry of a style's block. `sources` are the lines that win in its first state.
data Finding { heading: Text, properties: List<Text>, states: List<u32>, sources: Text }

// Returns the text, and whether it reports any change.
pub fn answer(before: Sheet, after: Sheet, renames: Map<Text, Text>) -> (Text, Bool) {
  var all = Sheet {}
  for name in before.conditions + after.conditions { all.conditions.push_unique(name) }
  for name in before.properties + after.properties { all.properties.push_unique(name) }
  (allowed_before, allowed_after) = (allowed_states(before, all), allowed_states(after, all))
  shared = allowed_before.filter(state => allowed_after.has(state))
  versions = Versions { before, after, all, shared }

  var summary = List<Text>(), blocks = "", partners = List<Text>()
  for style, name in before.styles {
    partner_name = renames.get(name) else name
    partners.push(partner_name)
    some(partner) = after.styles.find(partner_name) else {
      summary.push("{name} was removed")
      continue
    }

    title = if partner_name == name { name } else { "{name} as {partner_name}" }
    findings = versions.value_findings(style, partner) + versions.rank_findings(style, partner)
    summary.push("{title} {versions.verdict(findings)}")
    if findings.size > 0 { blocks.add("\n{title}\n") }
    for found in findings {
      blocks.add("  {found.heading}\n{states_text(all, found.states, shared)} ({found.sources})\n")
    }
  }

  for name in after.styles {
    if not partners.has(name) { summary.push("{name} was added") }
  }

  var allowed = ""
  for (file, own) in [("old", allowed_before), ("new", allowed_after)] {
    states = own.filter(state => not shared.has(state))
    if states.is_empty() { continue }
    if allowed.is_empty() { allowed.add("\nAllowed states\n") }
    allowed.add("  {counted(states)} only in the {file} file\n")
    allowed.add("{states_text(all, states, allowed_before + allowed_after)}\n")
  }

  heading = "Compared in {counted(shared)} that both files allow\n"
  text = heading + summary.map(line => "  {line}\n").join("") + allowed + blocks
  (
    text,
    allowed_before != allowed_after or not summary.all(line => line.ends_with(" is unchanged")),
  )
}

fn allowed_states(of: Sheet, all: Sheet) -> List<u32> {
  own = model.allowed_states(of)
  List
    .filled_by(1 << all.conditions.size, state => u32(state))
    .filter(state => own.has(model.state_in(of, all.conditions, state)))
}

fn Versions.was(self, style: Style, property: Text, state: u32) -> Outcome? {
  model.look_up(@before, style, property, model.state_in(@before, @all.conditions, state))
}

fn Versions.now(self, partner: Style, property: Text, state: u32) -> Outcome? {
  model.look_up(@after, partner, property, model.state_in(@after, @all.conditions, state))
}

fn Versions.value_findings(self, style: Style, partner: Style) -> List<Finding> {
  var findings = Map<Text, Finding>()
  for property in @all.properties {
    for state in @shared {
      (was, now) = (@was(style, property, state), @now(partner, property, state))
      if was?.value == now?.value { continue }
      heading = "{property}: {was?.value else "(unset)"} before, {now?.value else "(unset)"} now"
      sources = "{source(was)} against {source(now)}"
      first = Finding { heading, properties: [property], states: [], sources }
      findings.get_or_insert(heading, first).states.push(state)
    }
  }

  findings.values()
}

fn Versions.rank_findings(self, style: Style, partner: Style) -> List<Finding> {
  var findings = Map<Text, Finding>()
  for higher in @all.properties {
    for lower in @all.properties.filter(name => model.are_related(higher, name)) {
      for state in @shared {
        was_higher = @was(style, higher, state) else continue
        was_lower = @was(style, lower, state) else continue
        now_higher = @now(partner, higher, state) else continue
        now_lower = @now(partner, lower, state) else continue
        if was_higher.rank > was_lower.rank or now_higher.rank < now_lower.rank { continue }
        heading = "{higher} now outranks {lower}"
        sources = "line {now_higher.line} over line {now_lower.line}"
        first = Finding { heading, properties: [higher, lower], states: [], sources }
        findings.get_or_insert(heading, first).states.push(state)
      }
    }
  }

  findings.values()
}

fn source(winner: Outcome?) -> Text {
  if winner is some(found) { "line {found.line}" } else { "no rule" }
}

fn Versions.verdict(self, findings: [Finding]) -> Text {
  if findings.is_empty() { return "is unchanged" }
  states = @shared.filter(state => findings.any(found => found.states.has(state)))
  names = @all.properties.filter(name => findings.any(found => found.properties.has(name)))
  "changed in {counted(states)}: {names.join(", ")}"
}

fn counted(states: [u32]) -> Text { states.size.with_noun("state", "states") }

// The `when` lines have to be right only about the `possible` states.
fn states_text(all: Sheet, states: [u32], possible: [u32]) -> Text {
  selectors = cover.describe(mask_of(all, states), mask_of(all, possible))
  whens = selectors.map(terms => printer.selector_text(all, terms)).join("\n      or ")
  on = all.conditions.filter(name => (states[0] >> (all.conditions.find(name) else 0)) & 1 == 1)
  extent = if selectors == [Selector {}] { "in every state" } else { "when {whens}" }
  "    {extent}\n    see it with: {if on.is_empty() { "all conditions off" } else { on.join(" ") }}"
}

fn mask_of(all: Sheet, states: [u32]) -> Mask {
  var made = sets.blank(Mask.full(all.conditions.size))
  for state in states { made.words[state / 64] |= u64(1) << (state % 64) }
  made
}
