// The slow twin of src/draft.stet. It accepts an edit only if the stacks before and after it give
// the same values, and remembers nothing between edits.
import ./selectors
import ../cascade { Cascade, Entry, Position }
import ../mask { Mask }
import ../model
import ../selector { Pattern, Selector }
import ../sheet { Property, Rule, Sheet, Style }

// A rule, or some of one, with the position that ranks it.
pub data Placed { position: Position, rule: Rule }

// No rule may set a property twice, so a position identifies an entry within its stack.
pub type Draft { allowed: Mask, stacks: Map<(Style, Property), List<Entry>>, scratch: List<u64> }

pub fn Draft.new(sheet: Sheet, allowed: Mask) -> Draft {
  Draft {
    allowed,
    stacks: Cascade.new(sheet).stacks,
    scratch: List.filled(sheet.values.size, u64(0)),
  }
}

fn Draft.stack(self, style: Style, property: Property) -> [Entry] {
  @stacks.get((style, property)) else []
}

// The new stack for one property of one style. It's the same as the old one outside `region`.
data Change { stack: List<Entry>, region: Selector }

pub fn Draft.would_accept(edit self, removed: [Placed], added: [Placed]) -> Bool {
  @are_invisible(@changes(removed, added))
}

// Swaps some declarations for others if that changes no value, and returns whether it did.
pub fn Draft.replace(edit self, removed: [Placed], added: [Placed]) -> Bool {
  changes = @changes(removed, added)
  if not @are_invisible(changes) { return false }
  for key, change in changes { @stacks[key] = change.stack }
  true
}

fn Draft.changes(self, removed: [Placed], added: [Placed]) -> Map<(Style, Property), Change> {
  var changes = Map<(Style, Property), Change>()
  for (parts, is_added) in [(removed, false), (added, true)] {
    for placed in parts {
      terms = placed.rule.selector
      for style in placed.rule.styles {
        for slot, declaration in placed.rule.declarations {
          edit change = changes.get_or_insert_by((style, declaration.property), () => Change {
            stack: copy @stack(style, declaration.property),
            region: terms,
          })

          change.region = selectors.common_terms(change.region, terms)
          if is_added {
            entry = Entry.new(terms, declaration, placed.position, slot)
            at = change.stack.partition_point(other => other.priority > entry.priority)
            change.stack.insert(at, entry)
          } else {
            at = change.stack.find_where(entry => entry.rule == placed.position)
            change.stack.remove(at else panic("only what's in the draft is removed"))
          }
        }
      }
    }
  }

  changes
}

fn Draft.are_invisible(edit self, changes: Map<(Style, Property), Change>) -> Bool {
  for (style, property), change in changes {
    before = layers(@stack(style, property), change.region)
    after = layers(change.stack, change.region)
    if not agree(@allowed, change.region.pattern(), before, after, edit @scratch) { return false }
  }

  true
}

data Layer { pattern: Pattern, value: Size }

// Returns the entries that could win somewhere in the region.
fn layers(stack: [Entry], region: Selector) -> List<Layer> {
  var found = List<Layer>()
  for entry in stack {
    if not entry.selector.overlaps(region) { continue }
    found.push(Layer { pattern: entry.selector.pattern(), value: entry.value })
    if selectors.covers(entry.selector, region) { break }
  }

  found
}

// Compares two stacks a word at a time, since most edits are refused at the first word or two.
// `owned` is all zeros between calls. During one, it has the states that each value wins in
// `before`.
fn agree(
  allowed: Mask,
  region: Pattern,
  before: [Layer],
  after: [Layer],
  edit owned: [u64],
) -> Bool {
  for at, word in allowed.words {
    states = word & region.word(at)
    if states == 0 { continue }

    var unset_before = states, used = 0
    while unset_before != 0 and used < before.size {
      won = unset_before & before[used].pattern.word(at)
      owned[before[used].value] |= won
      unset_before ^= won
      used += 1
    }

    var unset_after = states, changed = u64(0)
    for layer in after {
      won = unset_after & layer.pattern.word(at)
      changed |= won & ~owned[layer.value]
      unset_after ^= won
      if unset_after == 0 { break }
    }

    for layer in before[..used] { owned[layer.value] = 0 }
    if changed != 0 or unset_after != unset_before { return false }
  }

  true
}

// Each step gives one rule the styles or the selector of another, or empties it.
test "an edit is accepted just when the model sees no change" (seed: u64, steps: [(u8, u8); 4]) {
  var sheet = model.without_repeats(model.random_sheet(seed))
  if sheet.rules.is_empty() { return }

  expected = model.all_values(sheet)
  var draft = Draft.new(sheet, sheet.allowed())
  for (target, source) in steps {
    position = Int(target) % sheet.rules.size
    other = sheet.rules[Int(source) % sheet.rules.size]
    var edited = copy sheet
    match source % 3 {
      0 => edited.rules[position].selector = other.selector
      1 => edited.rules[position].styles = other.styles
      else => edited.rules[position].declarations.clear()
    }

    is_accepted = draft.replace(
      [Placed { position, rule: sheet.rules[position] }],
      [Placed { position, rule: edited.rules[position] }],
    )
    expect is_accepted == (model.all_values(edited) == expected)
    if is_accepted { sheet = edited }
  }
}
