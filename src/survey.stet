// Works out once what every answer starts from: which entries win anywhere.
part proofs/survey

import masks
import parallel
import ./cascade { Cascade, Entry, has_entry, is_unmatched, value_in, winner }
import ./grid
import ./meaning { is_allowed, wins_somewhere }
import ./row { Row, has_any, union }
import ./selector { Selector, State }
import ./sheet { Property, Sheet, Style, Value }
import ./space { Block, Shape, Space }

pub type Survey {
  pub readonly sheet: Sheet,
  pub readonly allowed: List<Row>,
  pub readonly space: Space,
  pub readonly ranked: Cascade,

  // These are for each of the cascade's stacks in turn, and for a property that a style never sets.
  by_stack: List<Winners>,
  no_winners: Winners,
}
  claim grid.is_size(@allowed.size)
  claim every state: State { grid.has(@allowed, state) == is_allowed(@sheet, state) }
  claim every state: State { @space.has(state) == is_allowed(@sheet, state) }
  claim @ranked.ranks(@sheet)
  claim @by_stack.size == @ranked.stacks.size and every at, winners in @by_stack {
    are_winners_of(@space, @ranked.stacks.value_at(at), winners.entries)
  }
  claim are_winners_of(@space, [], @no_winners.entries)

// The entries have the stack's winner in every allowed state, and each is the winner in one.
pub spec fn are_winners_of(states: Space, stack: [Entry], entries: [Entry]) -> Bool {
  opaque
  (every state: State {
    if states.has(state) { winner(entries, state) == winner(stack, state) }
  })
    and every entry in entries {
      any state: State { states.has(state) and winner(stack, state) == entry }
    }
}

pub fn Survey.new(take sheet: Sheet) -> Survey {
  claim result.sheet == old sheet

  states = Space.new(sheet)
  ranked = Cascade.new(sheet)
  Survey {
    allowed: grid.rows_of(sheet.allowed()),
    by_stack: parallel.filled_by(
      ranked.stacks.size,
      at => Winners.new(states, ranked.stacks.value_at(at)),
    ),
    no_winners: Winners.new(states, []),
    sheet,
    space: states,
    ranked,
  }
}

pub fn Survey.winners(self, style: Style, property: Property) -> read Winners {
  claim are_winners_of(@space, @ranked.stack_at(style, property), result.entries)

  at = @ranked.stacks.position((style, property)) else return @no_winners
  @by_stack[at]
}

pub inline fn Survey.winner(self, style: Style, property: Property, state: State) -> read Entry? {
  claim if is_allowed(@sheet, state) {
    cascade.is_winner(@sheet, style, property, state, result)
  } by {
    cascade.first_match_is_winner(@sheet, style, property, @ranked.stack_at(style, property), state)
  }

  own = @winners(style, property)
  own.in_state(state)
}

// Says of each declaration of each rule whether it wins anywhere.
pub fn Survey.live_declarations(self) -> List<List<Bool>> {
  claim has_flag_for_each(@sheet, result)
  claim every rule, flags in result {
    every slot, is_live in flags { is_live == wins_somewhere(@sheet, rule, slot) }
  }

  var is_live = @sheet.rules.map(rule => List.filled(rule.declarations.size, false))
  for done, winners in @by_stack {
    invariant is_marked_up_to(self, is_live, done)

    mark(edit is_live, winners.entries)
  }

  prove every rule, flags in is_live {
    every slot, flag in flags { flag == wins_somewhere(@sheet, rule, slot) }
  } by {
    some_stack_has_winner(self, rule, slot)
  }

  is_live
}

pub spec fn has_flag_for_each(sheet: Sheet, flags: [List<Bool>]) -> Bool {
  flags.size == sheet.rules.size
    and every at, rule in sheet.rules { flags[at].size == rule.declarations.size }
}

fn mark(edit flags: [List<Bool>], entries: [Entry]) {
  claim every rule in 0..flags.size {
    flags[rule].size == (old flags)[rule].size and every slot in 0..flags[rule].size {
      flags[rule][slot] == ((old flags)[rule][slot] or has_entry(entries, rule, slot))
    }
  }

  for entry in entries { flags[entry.rule][entry.slot] = true }
}

// The entries of a stack that win in some allowed state, strongest first.
pub type Winners {
  pub readonly entries: List<Entry>,

  // Each entry's `Selector.word`, and then words that match nothing.
  terms: List<[u64; 32]>,
}
  claim @entries.size <= 32 * @terms.size
  claim every at in 0..32 * @terms.size { @terms[at / 32][at % 32] == word_at(@entries, at) }

fn word_at(entries: [Entry], at: Size) -> u64 {
  if at < entries.size { entries[at].selector.word() } else { u64.max_value() }
}

fn Winners.new(states: Space, stack: [Entry]) -> Winners {
  claim are_winners_of(states, stack, result.entries)

  shapes = stack.map(entry => states.shape(entry.selector))
  wins = winning_shapes(states.blocks, shapes)
  proof shapes_win_as_entries_do(states, stack, shapes, wins)
  entries = chosen(stack, wins)
  var terms = List.filled(entries.size.ceil_div(32), [u64.max_value(); 32])
  for done, entry in entries { terms[done / 32][done % 32] = entry.selector.word() }

  Winners { entries, terms }
}

// Leaving out other entries changes nothing in a state whose winner is chosen.
fn chosen(stack: [Entry], is_chosen: [Bool]) -> List<Entry> {
  require is_chosen.size == stack.size
  claim every entry in result {
    any at in 0..stack.size { is_chosen[at] and stack[at] == entry }
  }

  claim every state: State {
    if keeps_winner(stack, is_chosen, state) { winner(result, state) == winner(stack, state) }
  }

  var entries = List<Entry>()
  entries.reserve_exact(is_chosen.count(does => does))
  for done, entry in stack {
    invariant every state: State {
      if keeps_winner(stack, is_chosen, state) {
        if is_unmatched(stack, done, state) {
          is_unmatched(entries, entries.size, state)
        } else {
          winner(entries, state) == winner(stack, state)
        }
      }
    }

    if is_chosen[done] { entries.push(entry) }
  }

  entries
}

spec fn keeps_winner(stack: [Entry], is_chosen: [Bool], state: State) -> Bool {
  every at in 0..is_chosen.size { is_chosen[at] or not cascade.wins(stack, at, state) }
}

// Returns the entry that gives the property its value in an allowed state, or none if it's unset.
pub inline fn Winners.in_state(self, state: State) -> read Entry? {
  claim result == winner(@entries, state)

  false_terms = Selector { on: ~state, off: state }.word()
  prove every at in 0..32 * @terms.size {
    (word_at(@entries, at) & false_terms == 0)
      == (at < @entries.size and @entries[at].selector.matches(state))
  } by {
    if at < @entries.size { word_matches(@entries[at].selector, state) }
  }

  for at, terms in @terms {
    invariant is_unmatched(@entries, 32 * at, state)

    matches = masks.bitmask_x32(k => terms[k] & false_terms == 0)
    prove every i in 32 * at..32 * at + 32 {
      has_bit(matches, i - 32 * at) == (i < @entries.size and @entries[i].selector.matches(state))
    }

    if matches != 0 {
      prove cascade.wins(@entries, 32 * at + matches.trailing_zeros(), state)
      return @entries[32 * at + matches.trailing_zeros()]
    }
  }

  none
}

// Each shape in turn takes the states that it matches from those that are left.
simd fn winning_shapes(blocks: [Block], stack: [Shape]) -> List<Bool> {
  claim result.size == stack.size

  // An entry is said to win just if it's the first match in some allowed state.
  claim every at in 0..stack.size { result[at] == wins_in(blocks, stack, at) }

  var wins = List.filled(stack.size, false)
  for block in blocks {
    if not wins.has(false) { break }
    add_wins(edit wins, block, stack)
  }

  wins
}

inline fn add_wins(edit wins: [Bool], block: Block, stack: [Shape]) {
  require wins.size == stack.size
  claim every at in 0..stack.size {
    wins[at] == ((old wins)[at] or wins_in_block(stack, at, block))
  }

  var left = block.allowed
  for at, shape in stack {
    invariant every place in 0..512 { row.has(left, place) == is_left(stack, at, block, place) }

    stamp = shape.in_block(block)
    prove every place in 0..512 {
      row.has(stamp.inside(left), place) == wins_at(stack, at, block, place)
    }

    prove has_any(stamp.inside(left)) == wins_in_block(stack, at, block)
    wins[at] |= has_any(stamp.inside(left))
    left = stamp.outside(left)
    if not has_any(left) {
      prove every place in 0..512 {
        not row.has(left, place) and not is_left(stack, at + 1, block, place)
      }

      break
    }
  }
}

spec fn wins_in(blocks: [Block], stack: [Shape], at: Int) -> Bool {
  any block in blocks { wins_in_block(stack, at, block) }
}

spec fn wins_in_block(stack: [Shape], at: Int, block: Block) -> Bool {
  any place in 0..512 { wins_at(stack, at, block, place) }
}

spec fn wins_at(stack: [Shape], at: Int, block: Block, place: row.Place) -> Bool {
  0 <= at < stack.size and stack[at].matches(block, place) and is_left(stack, at, block, place)
}

// The place is allowed, and none of the first `count` shapes matches it.
spec fn is_left(stack: [Shape], count: Int, block: Block, place: row.Place) -> Bool {
  row.has(block.allowed, place)
    and every other in 0..min(count, stack.size) { not stack[other].matches(block, place) }
}
