# untangle

Reads a list of overlapping style rules, and reports the rules that never win, the exact differences
between styles, and a shorter list that means the same. After an edit, it says what changed. It looks
at every state: each combination of conditions is one bit of a mask, and each rule in turn subtracts
the states that it wins.

    stet build -o untangle

| Command | What it prints |
|-|-|
| `./untangle dead examples/buttons.rules` | Rules and declarations that never win, and what beats them |
| `./untangle diff examples/buttons.rules` | Where each pair of styles differs, closest pair first |
| `./untangle shorten examples/buttons.rules` | A shorter list, in the same notation, grouped by style |
| `./untangle report examples/buttons.rules` | All three |
| `./untangle show examples/buttons.rules hovered disabled small` | Every style with just those conditions on |
| `./untangle compare old.rules new.rules cta=primary` | What changed between two versions of a sheet |

The file can be `-`, for standard input. To compare only some styles, name them:

    $ ./untangle diff examples/buttons.rules primary cta
    Differences in 9,216 allowed states, closest pair first
      primary and cta differ ONLY BY ACCIDENT, in 1,536 states: background

    primary and cta
      background: gainsboro in primary, navy in cta
        when hovered and disabled
        see it with: hovered disabled small (line 21 against line 26)
        accident: both styles have both rules, and rank them differently

The exit code is 1 for a mistake in a file, 2 for a wrong command line or a file that can't be read,
3 if the output can't be written, and 4 if `compare` finds a change. Otherwise it's 0, whatever is
found.

`bench/load.py FOLDER ./untangle` times `report` on sheets of 2,000 and 8,000 rules over sixteen
conditions. Each further condition, up to 24, doubles the size of every mask. Shortening takes
seconds or more once thousands of narrow rules set one property: 1 to 8 s for 10,000, and over three
minutes for a rule for each of 65,536 states. Thousands of overridden rules slow it too, the more so
with many styles: 10,000 `all` rules for the same properties take minutes with 100.

`diff` compares a few styles at a time, so its memory doesn't grow with pairs times states. With 24
conditions, 100 styles that each have a rule of their own take about 370 MB and 30 s. It needs more
for a long answer, or where one style gives a property more than ten values. Hundreds of values for
one property cost it both time and memory, which can come to a minute or to gigabytes.

## Before you use a shortened list

Shortening knows only what's in the sheet, and compares names and values as text. So a browser may
draw its list differently in these cases, and `compare` won't tell you:

- It drops fallback values, such as the `100px` in `width: 100px; width: fit-content`.
- It drops an `!important` that beats nothing in the sheet, though it may be there to beat an inline
  style or another file's rule.
- It may move a rule past `all: unset`, or `Color` past `color`, as it takes those for properties
  that have nothing to do with each other.
- It misses [shorthands](#shorthands) whose parts are named otherwise.

## The order of the shortened list

`shorten` and `report` gather the list's rules by the styles that they name:

1. The rules for every style.
2. The rules for several styles, those with more styles first. Ties go by the `styles` line: with
   `styles a, b, c`, that's `a, b`, then `a, c`, then `b, c`.
3. Each style's own rules, in the order of the `styles` line.

Grouping comes after shortening, and only moves whole rules. Those that name the same styles stay in
order, and a blank line separates neighbors that name different styles.

**Grouping gives way where it would change a button.** Of two declarations with the same importance
and number of conditions, the later one wins. So if the order above would change a value in any
allowed state, or the ranks of two [related properties or parts of one shorthand](#shorthands), a
rule stays above the one that it has to lose to, and so do the earlier rules of its group. Here a
hovered, disabled button has to stay gray:

    all { radius: 6px }

    primary when hovered { background: navy }

    all when disabled { background: gray }

    primary { color: white }

    cta { background: green }

- Such a list is filled from the bottom, and each place gets the rule that belongs lowest, of those
  that can go there. That may not give the fewest pieces, and a long-patched sheet can have many.
- Grouping doesn't know of shorthands whose parts are named otherwise, so it may move `font` past
  `line-height`. It may move `border-color` past `border-top` if the file never declares `border`.
- Rarely, a rule ends up hidden by others with the same value. It's kept, and `dead` then lists it.
- With sixteen conditions and 10,000 rules, grouping usually adds up to 0.2 s. It can add a
  second or two if rules name dozens of styles each. In a sheet whose rules use ten conditions or
  more, it can add 20 s if thousands of parts of one shorthand all pass each other, and only long
  constraints or rules with many conditions hide the swaps.

## Comparing two versions

`untangle compare OLD NEW [RENAMES...]` reports every change between two files, one of which can be
`-`. It exits with 0 if every old style is unchanged, none was added, and the same states are allowed.
Otherwise it exits with 4, so that a script can stop a bad edit.

    $ ./untangle compare old.rules new.rules cta=primary
    Compared in 6 states that both files allow
      primary is unchanged
      cta as primary changed in 4 states: color, padding, padding-left
      ghost was removed
      link was added

    Allowed states
      2 states only in the old file
        when small and large
        see it with: small large

    cta as primary
      color: white before, (unset) now
        when small
        see it with: small (line 4 against no rule)
      padding-left now outranks padding
        when icon
        see it with: icon (line 7 over line 6)

- Styles, conditions and properties match by name, in any order. The rename `cta=primary` makes NEW's
  `primary` the partner of OLD's `cta`, and several old styles may share a partner. An old style
  without one was removed, and a new style that's nobody's partner was added. A rename that's
  malformed, names an unknown style or repeats an old one is refused, with code 2.
- States range over OLD's conditions and then NEW's others. More than 24 in all are refused, with code
  2. A file ignores those that it doesn't declare, so leave them out when you give an example to `show`.
- Partners are compared in the states that both files allow. A style changed in a state if any
  property's value differs, unset included. It also changed if two [related](#shorthands) properties
  are both set in both files, and a different one ranks higher. **A change of rank can be harmless,**
  as with `border` and `border-radius`, which don't affect each other. One between properties whose
  names aren't related, such as `font` and `line-height`, isn't reported. Nor is one between two
  parts of one shorthand, such as `border-top` and `border-color`.
- `against` gives the winner's line in OLD and then in NEW, and `over` gives both winners' lines in
  NEW. `when` lines may also match states that neither file allows and, under a style, those that
  only one does.

With sixteen conditions and 10,000 rules, `compare` usually takes under half a second. It can take 1
to 3 s if one shorthand has thousands of rules and thousands of parts. With 24 conditions, 100 styles
that all changed take about 170 MB and 9 s. As in `diff`, it needs more for a long answer, or where a
property that changed has more than ten values in one style: 1 GB for 300 values.

## The notation

    // Names come first.
    styles primary, danger
    conditions hovered, disabled, loading, small, large, light, dark

    // These say which states are allowed.
    one of light, dark
    at most one of small, large
    never loading and not disabled

    all { padding: 8px 16px; color: white }
    primary when hovered and not disabled { background: navy }
    primary, danger when disabled {
      background: gray !important
      cursor: not-allowed
    }

Of the declarations that apply to a property, one that's `!important` wins, then the one with the
most conditions, and then the last. Naming a style ranks no higher than `all`. Values are compared
as text, so `#fff` isn't `white`.

Comments begin with `//`. A `/*` in a value is refused unless it's in quotes, even inside
parentheses, so write `url("a/*.png")` with them.

Outside quotes, a value can't have a Unicode space other than the plain one or a tab, or U+200B or
U+FEFF. The message gives the character's line, column and code, as in `U+00A0`. Other characters
that look alike aren't caught, such as a Cyrillic `а` for a Latin `a`, or a soft hyphen.

### Shorthands

Two properties are **related** if the file declares both, and one's name is the other's followed by
`-` and more. So `border` and `border-radius` are related, but `font-size` and `font-weight` aren't.
Two properties are **parts of one shorthand** if the file declares a third whose name, followed by
`-`, begins both of theirs. So `border-top` and `border-color` are, in a file that declares `border`.

For a property that's related to any other, `shorten` and `report` keep every declaration that wins
somewhere, and drop the rest. In each style, those that are kept have the same conditions, the same
`!important` and the same order among themselves, inside a rule too. Their rules are joined or shared
only where that stays true. Grouping may then reorder those rules, but wherever two related
properties or two parts of one shorthand are both set, the same one ranks higher in the shortened
list as in yours. Other properties are shortened as usual.

The rule goes by names alone, and has limits:
- It misses a shorthand whose parts are named otherwise, such as `font` and `line-height`, `inset`
  and `top`, or `border-color` and `border-top-color` in a file without `border`. If you set both, a
  browser may draw the shortened list differently from yours, so write the shorthand out as its
  parts.
- It relates some that don't affect each other, such as `border` and `border-radius`. That only
  leaves the list longer.
- `dead`, `diff` and `show` take each property alone. A `padding-left` that a `padding` always
  overrides isn't called dead, and styles that only rank the two differently are called identical.

## What's proved, and what's tested

src/meaning.stet says what a sheet means, one state at a time and with no masks. The claims are in
its terms, and src/proofs/ has the lemmas behind them.

**Proved,** for every sheet of up to 24 conditions:
- The allowed states are just those that the constraints permit (`Sheet.allowed`).
- A rule or a declaration is called dead just if it wins in no allowed state (`dead.find`). Deleting
  the dead rules changes no value (`dead_rules_can_go`).
- `diff` compares every pair of the chosen styles, and misses no allowed state in which a value
  differs. Each difference can be seen in its example, which is allowed, and in every allowed state
  that its `when` lines match (`compare_all`).
- The value and line that `show` and `diff` give for a property are those of the declaration that
  wins, by importance, then number of conditions, then position (`Cascade.winner`, `Survey.winner`).
- Grouping only reorders the shortened list. No rule is added, lost or reworded (`grouping.by_style`).
- `compare` matches two files' conditions, properties and values by name, without changing what
  either file means (`alignment.align`).
- Once each old style has its partner, `compare` finds every change and nothing else: values that
  changed, related properties that swapped ranks, added styles, and states that only one file allows
  (`changes.find`). Each change of value, rank or allowed states can be seen in its example. Of the
  states that are compared, its `when` lines match only those with the same change, and none is missed.
- A sheet has no such change from itself, or from its shortened list before that's printed
  (`copies_are_the_same`).

**Checked each time `shorten` or `report` runs.** Shortening itself isn't proved, but these checks of
its result are. If one fails, the program panics and prints no list.
- The shortened list has your names and constraints. In every allowed state, it gives each property
  the same value as yours, or leaves it unset as yours does (`are_equivalent`).
- Wherever two related properties, or two parts of one shorthand, are both set, the same one ranks
  higher in both lists (`after_editing.are_kept` and `after_grouping.are_kept`).
- It has no more rules or declarations than yours (`shorten`).
- Its printed text, when it's read back, allows the same states and gives the same values as yours
  (`report.shortened`).

**Where the proofs stop.**
- They don't say that a browser draws two lists alike. They compare each property's value as text,
  and ranks only between properties whose [names](#shorthands) connect them. So `shorten` can swap
  `font` and `line-height`, which a browser shows, and `compare` will find no change.
- They start once a file has been read. A rule that was misread or skipped would be wrong in every
  answer, and no check would notice.
- Apart from the shortened text, they end before an answer is put into words.
- They don't say that a run won't panic, or how long it takes.

**Only tested:**
- Reading a sheet and the command line, and the wording of `dead`, `diff`, `show` and `compare`.
- Finding each style's partner from the names and renames, the lines that `compare` cites, its limit
  of 24 conditions, and that it exits with 4 if it found a change, and otherwise with 0.
- That related properties and parts of one shorthand keep their ranks in the printed text of the
  shortened list, and that comparing a sheet with that text finds no change.
- That shortening and grouping pass their checks, and that a list gets shorter.
- The order of the groups and of the rules in each, that grouping gives way only where it has to, and
  the blank lines.
- That related properties keep just their winning declarations, unchanged and, until they're grouped,
  in order, and that no others are taken for related.
- The lines that are said to beat a dead declaration, and which differences are accidents.
- That an example is the lowest state that its `when` lines match, that no state is listed twice,
  the counts of states, and the order of everything.
- Speed, with time limits on 10,000 rules, on lists with a rule for each of 1,024 states, and on 24
  conditions. The time to shorten a list of tokens has to grow in step with it, and conditions that
  few rules use mustn't add much to `diff` on up to 200 themes (test/size.py).
- Memory, with a limit of 500 MB on 23 to 363 styles and 16 to 24 conditions, and for `compare` on
  250 styles and 24 conditions. The limit is 200 MB for up to 4,000 styles that each set a few of
  thousands of properties (test/memory.py).

The tests compare the answers with a model that looks at one state at a time, up to eight conditions,
and with the plain versions in src/plain/, up to twelve. They spread small sheets over as many as 20.
test/exact.py checks the built program's `report` in every state, on 30 sheets of 9 to 24 conditions,
its `compare` on 26 pairs of them, and its grouping on 74 more.
