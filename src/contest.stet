// Finds the states in which one property has overtaken another, between two versions of a style.
import ./cascade { Entry }
import ./grid
import ./row { Row, has_any, union, without }
import ./selector { Selector }

// One style's winners for a property, and for its rival.
pub data Contest { own: [Entry], rival: [Entry] }

// An entry from either side of a contest.
data Layer { terms: Selector, is_own: Bool }

// Returns the allowed states in which both properties are set in both versions, and the rival
// ranked higher before but doesn't now. There are no rows if it's plain that there are none.
pub simd fn overtaken(allowed: [Row], before: Contest, after: Contest) -> List<Row> {
  var stacks = [before.own, before.rival, after.own, after.rival]
  if stacks.any(stack => stack.is_empty()) { return [] }
  (was, now) = (before.merged(), after.merged())
  if was == now { return [] }

  // A short stack often rules out a whole row, which saves going through a long one.
  stacks.sort_by(stack => stack.size)
  var found = copy allowed
  for at, edit states in found {
    for stack in stacks { states = matched(stack, at, states) }
    states = led(now, at, states)
    states = without(states, led(was, at, states))
  }

  found
}

// Lists the entries of both sides, strongest first.
fn Contest.merged(self) -> List<Layer> {
  var entries = @own.map(entry => (entry, true)) + @rival.map(entry => (entry, false))
  entries.sort_by(((entry, _)) => (-entry.priority, -entry.slot))
  entries.map(((entry, is_own)) => Layer { terms: entry.selector, is_own })
}

// Returns those of these states, in row `at`, that any of the entries matches.
inline fn matched(stack: [Entry], at: Size, states: Row) -> Row {
  var left = states
  for entry in stack {
    if not has_any(left) { break }
    left = grid.stamp_in(entry.selector, at).outside(left)
  }

  without(states, left)
}

// Returns those of these states, in row `at`, whose first match is one of the property's own.
inline fn led(layers: [Layer], at: Size, states: Row) -> Row {
  var left = states, won = row.empty
  for layer in layers {
    if not has_any(left) { break }
    stamp = grid.stamp_in(layer.terms, at)
    if layer.is_own { won = union(won, stamp.inside(left)) }
    left = stamp.outside(left)
  }

  won
}
