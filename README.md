# untangle

Reads a list of overlapping style rules, and reports the rules that never win, the exact differences
between styles, and a shorter list that means the same. It looks at every state: each combination of
conditions is one bit of a mask, and each rule in turn subtracts the states that it wins.

    stet build -o untangle

| Command | What it prints |
|-|-|
| `./untangle dead examples/buttons.rules` | Rules and declarations that never win, and what beats them |
| `./untangle diff examples/buttons.rules` | Where each pair of styles differs, closest pair first |
| `./untangle shorten examples/buttons.rules` | A shorter list, in the same notation |
| `./untangle report examples/buttons.rules` | All three |
| `./untangle show examples/buttons.rules hovered disabled small` | Every style with just those conditions on |

The file can be `-`, for standard input. To compare only some styles, name them:

    $ ./untangle diff examples/buttons.rules primary cta
    Differences in 9,216 allowed states, closest pair first
      primary and cta differ ONLY BY ACCIDENT, in 1,536 states: background

    primary and cta
      background: gainsboro in primary, navy in cta
        when hovered and disabled
        see it with: hovered disabled small (line 21 against line 26)
        accident: both styles have both rules, and rank them differently

The exit code is 0 whatever is found, 1 for a mistake in the file, and 2 for a wrong command line or
a file that can't be read.

With sixteen conditions, the example's whole report takes 4 ms. Each command takes up to 0.1 s on
300 random rules, and up to about 0.6 s on 10,000. Each further condition, up to 24, doubles that.

## The notation

    // Names come first.
    styles primary, danger
    conditions hovered, disabled, loading, small, large, light, dark

    // These say which states are allowed.
    one of light, dark
    at most one of small, large
    never loading and not disabled

    all { padding: 8px 16px; color: white }
    primary when hovered and not disabled { background: navy }
    primary, danger when disabled {
      background: gray !important
      cursor: not-allowed
    }

Of the declarations that apply to a property, one that's `!important` wins, then the one with the
most conditions, and then the last. Naming a style ranks no higher than `all`. Values are compared
as text.

## What's proved, and what's tested

The proofs are about one property of one style at a time, given its ranked declarations and the mask
of allowed states.

- **Proved:** the packed priority word orders by importance, then number of conditions, then
  position, and a selector's mask has just the states that meet each of its conditions.
- **Proved:** a declaration that the masks find no win for is the first match in no allowed state.
- **Proved:** each difference's example is an allowed state in which the two winners' values differ.
- **Checked on every run:** the shortened rules are compared with the original ones in every allowed
  state before they're printed, and the program panics if any value differs. The comparison of two
  ranked lists is proved to accept only those that give the same values.
- **Only tested,** mostly against a model that looks at one state at a time: reading and printing,
  which states are allowed, gathering and sorting the declarations, combining the answers for all
  styles and properties, that no dead rule or difference is missed, each difference's `when` lines
  and verdict, and that the shortened list is no longer than the original.
