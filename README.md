# untangle

Reads a list of overlapping style rules, and reports the rules that never win, the exact differences
between styles, and a shorter list that means the same. It looks at every state: each combination of
conditions is one bit of a mask, and each rule in turn subtracts the states that it wins.

    stet build -o untangle

| Command | What it prints |
|-|-|
| `./untangle dead examples/buttons.rules` | Rules and declarations that never win, and what beats them |
| `./untangle diff examples/buttons.rules` | Where each pair of styles differs, closest pair first |
| `./untangle shorten examples/buttons.rules` | A shorter list, in the same notation |
| `./untangle report examples/buttons.rules` | All three |
| `./untangle show examples/buttons.rules hovered disabled small` | Every style with just those conditions on |

The file can be `-`, for standard input. To compare only some styles, name them:

    $ ./untangle diff examples/buttons.rules primary cta
    Differences in 9,216 allowed states, closest pair first
      primary and cta differ ONLY BY ACCIDENT, in 1,536 states: background

    primary and cta
      background: gainsboro in primary, navy in cta
        when hovered and disabled
        see it with: hovered disabled small (line 21 against line 26)
        accident: both styles have both rules, and rank them differently

The exit code is 0 whatever is found, 1 for a mistake in the file, and 2 for a wrong command line or
a file that can't be read.

`bench/load.py FOLDER ./untangle` times `report` on sheets of 2,000 and 8,000 rules over sixteen
conditions. Each further condition, up to 24, doubles the size of every mask.

## The notation

    // Names come first.
    styles primary, danger
    conditions hovered, disabled, loading, small, large, light, dark

    // These say which states are allowed.
    one of light, dark
    at most one of small, large
    never loading and not disabled

    all { padding: 8px 16px; color: white }
    primary when hovered and not disabled { background: navy }
    primary, danger when disabled {
      background: gray !important
      cursor: not-allowed
    }

Of the declarations that apply to a property, one that's `!important` wins, then the one with the
most conditions, and then the last. Naming a style ranks no higher than `all`. Values are compared
as text.

## What's proved, and what's tested

- **Proved:** the packed priority word orders by importance, then number of conditions, then
  position. A selector's pattern of 64-bit words has just the states that meet each of its
  conditions. Given ranked declarations, `show` picks the first that matches.
- **Checked on every run:** the shortened rules are compared with the original ones in every allowed
  state before they're printed, and the program panics if any value differs. That comparison is
  itself only tested.
- **Claimed, but only tested:** a declaration that the masks find no win for is the first match in
  no allowed state (`winning_shapes`), and the comparison accepts only rows of states that get the
  same values (`agree`).
- **Only tested,** against a model that looks at one state at a time, and the plain versions in
  src/plain/: reading and printing, which states are allowed, laying masks out in rows of 512
  states, gathering and sorting the declarations, combining the answers for all styles and
  properties, that no dead rule or difference is missed, each difference's example, `when` lines and
  verdict, and that the shortened list is no longer than the original.
