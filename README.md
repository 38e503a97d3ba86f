# untangle

untangle is for someone who has inherited button styles that were built from years of overlapping
rules. You list those rules in a simple notation, and it reports the rules that never win, the exact
differences between the styles, and a shorter list that means the same. After you edit the list, it
tells you what changed.

Its answers cover every state, which is every combination of conditions such as hovered, disabled
and dark. The main ones are [proved, or checked on every run](#whats-proved-and-whats-tested).

## A first run

Build the program at the top of this project:

    stet build -o untangle

A file of rules is called a sheet. This one has two styles, two conditions and five rules:

    $ cat examples/small.rules
    styles primary, cta
    conditions hovered, disabled

    cta { background: green }
    primary, cta { background: blue; color: white }
    primary when hovered { background: navy }
    all when disabled { background: gray }
    cta when hovered { background: navy; color: white }

The main command is `report`. It finds that the green background is never seen, and that a hovered,
disabled `cta` is navy only because its rule was added last. Then it prints a shorter sheet:

    $ ./untangle report examples/small.rules
    Dead rules: 1 of 5
      line 4: cta { background: green }
        always beaten by line 5

    Differences in 4 allowed states, closest pair first
      primary and cta differ ONLY BY ACCIDENT, in 1 state: background

    primary and cta
      background: gray in primary, navy in cta
        when hovered and disabled
        see it with: hovered disabled (line 7 against line 8)
        accident: both styles have both rules, and rank them differently

    // Shortened from 5 rules (7 declarations) to 4 rules (5 declarations).
    styles primary, cta
    conditions hovered, disabled

    all { background: blue; color: white }

    primary when hovered { background: navy }

    all when disabled { background: gray }

    cta when hovered { background: navy }

Read [the warnings below](#before-you-use-a-shortened-list) before you replace your rules with that
list.

## Commands

All but the last of these run on a larger example, with five styles and sixteen conditions.

| Command | What it prints |
|-|-|
| `./untangle dead examples/buttons.rules` | Rules and declarations that never win, and what beats them |
| `./untangle diff examples/buttons.rules` | Where each pair of styles differs, closest pair first |
| `./untangle diff examples/buttons.rules primary cta` | The same, for just the styles that you name |
| `./untangle shorten examples/buttons.rules` | A shorter list, in the same notation, grouped by style |
| `./untangle report examples/buttons.rules` | The answers of `dead`, `diff` and `shorten` |
| `./untangle show examples/buttons.rules hovered disabled small` | Every style with just those conditions on |
| `./untangle compare examples/old.rules examples/new.rules` | What changed between two versions of a sheet |

The file can be `-`, for standard input.

The exit code is 1 for a mistake in a file, 2 for a wrong command line or a file that can't be read,
3 if the output can't be written, and 4 if `compare` finds a change. Otherwise it's 0, whatever is
found.

## The notation

A sheet declares its names, then any constraints, and then its rules:

    // Names come first.
    styles primary, danger
    conditions hovered, disabled, loading, small, large, light, dark

    // These say which states are allowed.
    one of light, dark
    at most one of small, large
    never loading and not disabled

    all { padding: 8px 16px; color: white }
    primary when hovered and not disabled { background: navy }
    primary, danger when disabled {
      background: gray !important
      cursor: not-allowed
    }

A rule names its styles, or `all`, and may have conditions after `when`. Each `property: value` in it
is a declaration. The constraints rule out states that a button can't be in, and the
answers ignore those states.

Of the declarations that apply to a property, one that's `!important` wins, then the one with the
most conditions, and then the last. Naming a style ranks no higher than `all`. Values are compared
as text, so `#fff` isn't `white`.

Comments begin with `//`. A `/*` in a value is refused unless it's in quotes, even inside
parentheses, so write `url("a/*.png")` with them.

Outside quotes, a value can't have a Unicode space other than the plain one or a tab, or U+200B or
U+FEFF. The message gives the character's line, column and code, as in `U+00A0`. Other characters
that look alike aren't caught, such as a Cyrillic `а` for a Latin `a`, or a soft hyphen.

### Shorthands

Two properties are **related** if the file declares both, and one's name is the other's followed by
`-` and more. So `border` and `border-radius` are related, but `font-size` and `font-weight` aren't.
Two properties are **parts of one shorthand** if the file declares a third whose name, followed by
`-`, begins both of theirs. So `border-top` and `border-color` are, in a file that declares `border`.
The code calls either kind of pair **rivals**.

For a property that's related to any other, `shorten` and `report` keep every declaration that wins
somewhere, and drop the rest. In each style, those that are kept have the same conditions, the same
`!important` and the same order among themselves, inside a rule too. Their rules are joined or shared
only where that stays true. Grouping may then reorder those rules, but wherever two related
properties or two parts of one shorthand are both set, the same one ranks higher in the shortened
list as in yours. Other properties are shortened as usual.

The rule goes by names alone, and has limits:
- It misses a shorthand whose parts are named otherwise, such as `font` and `line-height`, `inset`
  and `top`, or `border-color` and `border-top-color` in a file without `border`. If you set both, a
  browser may draw the shortened list differently from yours, so write the shorthand out as its
  parts.
- It relates some that don't affect each other, such as `border` and `border-radius`. That only
  leaves the list longer.
- `dead`, `diff` and `show` take each property alone. A `padding-left` that a `padding` always
  overrides isn't called dead, and styles that only rank the two differently are called identical.

## Before you use a shortened list

Shortening knows only what's in the sheet, and compares names and values as text. So a browser may
draw its list differently in these cases, and `compare` won't tell you:

- It drops fallback values, such as the `100px` in `width: 100px; width: fit-content`.
- It drops an `!important` that beats nothing in the sheet, though it may be there to beat an inline
  style or another file's rule.
- It may move a rule past `all: unset`, or `Color` past `color`, as it takes those for properties
  that have nothing to do with each other.
- It misses [shorthands](#shorthands) whose parts are named otherwise.

## The order of the shortened list

`shorten` and `report` gather the list's rules by the styles that they name:

1. The rules for every style come first.
2. The rules for several styles are next, those with more styles first. Ties go by the `styles`
   line: with `styles a, b, c`, that's `a, b`, then `a, c`, then `b, c`.
3. Each style's own rules come last, in the order of the `styles` line.

Grouping comes after shortening, and only moves whole rules. Those that name the same styles stay in
order, and a blank line separates neighbors that name different styles.

**Grouping gives way where it would change a button.** Of two declarations with the same importance
and number of conditions, the later one wins. So if the order above would change a value in any
allowed state, or the ranks of two [related properties or parts of one shorthand](#shorthands), a
rule stays above the one that it has to lose to, and so do the earlier rules of its group. Here a
hovered, disabled button has to stay gray:

    styles primary, cta
    conditions hovered, disabled

    all { radius: 6px }

    primary when hovered { background: navy }

    all when disabled { background: gray }

    primary { color: white }

    cta { background: green }

- Such a list is filled from the bottom, and each place gets the rule that belongs lowest, of those
  that can go there. That may not give the fewest pieces, and a long-patched sheet can have many.
- Grouping doesn't know of shorthands whose parts are named otherwise, so it may move `font` past
  `line-height`. It may move `border-color` past `border-top` if the file never declares `border`.
- Rarely, a rule ends up hidden by others with the same value. It's kept, and `dead` then lists it.

## Comparing two versions

`untangle compare OLD NEW [RENAMES...]` reports every change between two files, one of which can be
`-`. It exits with 0 if every old style is unchanged, none was added, and the same states are allowed.
Otherwise it exits with 4, so that a script can stop a bad edit. In this example, `cta` was merged
into `primary`:

    $ ./untangle compare examples/old.rules examples/new.rules cta=primary
    Compared in 6 states that both files allow
      primary is unchanged
      cta as primary changed in 4 states: color, padding, padding-left
      ghost was removed
      link was added

    Allowed states
      2 states only in the old file
        when small and large
        see it with: small large

    cta as primary
      color: white before, (unset) now
        when small
        see it with: small (line 5 against no rule)
      padding-left now outranks padding
        when icon
        see it with: icon (line 7 over line 6)

- Styles, conditions and properties match by name, in any order. The rename `cta=primary` makes NEW's
  `primary` the partner of OLD's `cta`, and several old styles may share a partner. An old style
  without one was removed, and a new style that's nobody's partner was added. A rename that's
  malformed, names an unknown style or repeats an old one is refused, with code 2.
- States range over OLD's conditions and then NEW's others. More than 24 in all are refused, with code
  2. A file ignores those that it doesn't declare, so leave them out when you give an example to `show`.
- Partners are compared in the states that both files allow. A style changed in a state if any
  property's value differs, unset included. It also changed if two [related](#shorthands) properties
  are both set in both files, and a different one ranks higher. **A change of rank can be harmless,**
  as with `border` and `border-radius`, which don't affect each other. One between properties whose
  names aren't related, such as `font` and `line-height`, isn't reported. Nor is one between two
  parts of one shorthand, such as `border-top` and `border-color`.
- `against` gives the winner's line in OLD and then in NEW, and `over` gives both winners' lines in
  NEW. `when` lines may also match states that neither file allows and, under a style, those that
  only one does.

## Limits, time and memory

- A sheet can have up to 24 conditions, and so can the two files in `compare` between them. There's
  no limit on styles or rules.
- A mistake in a sheet is reported with its line and column. After a byte-order mark, an error's
  column on line 1 is one too far right.
- The program knows nothing of CSS, which limits what it can tell about [shorthands](#shorthands) and
  about [what a browser draws](#before-you-use-a-shortened-list).

With sixteen conditions and up to 10,000 rules of a few conditions each, a command usually answers at
once. Each further condition doubles the number of states. The cases below cost more.

**Shortening,** in `shorten` and `report`:
- It takes seconds or more once thousands of narrow rules set one property. That's 1 to 8 s for
  10,000 rules, and over three minutes with a rule for each of 65,536 states.
- Thousands of overridden rules slow it too, the more so with many styles. With 100 styles, 10,000
  `all` rules for the same properties take minutes.
- With sixteen conditions and 10,000 rules, grouping usually adds up to 0.2 s. It can add a second
  or two if rules name dozens of styles each.
- In a sheet whose rules use ten conditions or more, grouping can add 20 s if thousands of parts of
  one shorthand all pass each other, and only long constraints or rules with many conditions hide
  the swaps. The program spends that time so as to keep their ranks.

**Differences,** in `diff` and `report`:
- Styles are compared a few at a time, so memory doesn't grow with pairs times states. With 24
  conditions, 100 styles that each have a rule of their own take about 370 MB and 30 s.
- More memory is needed for a long answer, or where one style gives a property more than ten values.
- Hundreds of values for one property cost both time and memory, which can come to a minute or to
  gigabytes.

**Changes,** in `compare`:
- With sixteen conditions and 10,000 rules, it usually takes under half a second. It can take 1 to
  3 s if one shorthand has thousands of rules and thousands of parts.
- With 24 conditions, 100 styles that all changed take about 170 MB and 9 s.
- It needs more memory for a long answer, or where a property that changed has more than ten values
  in one style. It takes 1 GB for 300 values.

To time `report` on your machine, run `bench/load.py tmp/bench ./untangle`. That writes sheets of
2,000 and 8,000 rules over sixteen conditions to tmp/bench, and runs the program on them.

## What's proved, and what's tested

Something that's proved holds for every sheet, and the compiler has checked the proof. Something
that's only tested has been tried on many sheets. src/meaning.stet says what a sheet means, one state
at a time. The claims are in its terms, and the proofs/ folders under src/ have their lemmas.

**These are proved,** for every sheet of up to 24 conditions:
- The allowed states are just those that the constraints permit (`Sheet.allowed`).
- A rule or a declaration is called dead just if it wins in no allowed state (`dead.find`). Deleting
  the dead rules changes no value (`dead_rules_can_go`).
- `diff` compares every pair of the chosen styles, and misses no allowed state in which a value
  differs. Each difference can be seen in its example, which is allowed, and in every allowed state
  that its `when` lines match (`compare_all`).
- The value and line that `show` and `diff` give for a property are those of the declaration that
  wins, by importance, then number of conditions, then position (`Cascade.winner`, `Survey.winner`).
- Grouping only reorders the shortened list. No rule is added, lost or reworded (`grouping.by_style`).
- `compare` matches two files' conditions, properties and values by name, without changing what
  either file means (`alignment.align`).
- Once each old style has its partner, `compare` finds every change and nothing else: values that
  changed, related properties that swapped ranks, added styles, and states that only one file allows
  (`changes.find`). Each change of value, rank or allowed states can be seen in its example. Of the
  states that are compared, its `when` lines match only those with the same change, and none is missed.
- A sheet has no such change from itself, or from its shortened list before that's printed
  (`copies_are_the_same`).

**These are checked each time `shorten` or `report` runs.** Shortening itself isn't proved, but these
checks of its result are. If one fails, the program panics and prints no list.
- The shortened list has your names and constraints. In every allowed state, it gives each property
  the same value as yours, or leaves it unset as yours does (`are_equivalent`).
- Wherever two related properties, or two parts of one shorthand, are both set, the same one ranks
  higher in both lists (`after_editing.are_kept` and `after_grouping.are_kept`).
- It has no more rules or declarations than yours (`shorten`).
- Its printed text, when it's read back, allows the same states and gives the same values as yours
  (`report.shortened`).

**The proofs have limits.**
- They don't say that a browser draws two lists alike. They compare each property's value as text,
  and ranks only between properties whose [names](#shorthands) connect them. So `shorten` can swap
  `font` and `line-height`, which a browser shows, and `compare` will find no change.
- They start once a file has been read. A rule that was misread or skipped would be wrong in every
  answer, and no check would notice.
- Apart from the shortened text, they end before an answer is put into words.
- They don't say that a run won't panic, or how long it takes.

**The rest is only tested:**
- Reading a sheet and the command line, and the wording of `dead`, `diff`, `show` and `compare`.
- Finding each style's partner from the names and renames, the lines that `compare` cites, its limit
  of 24 conditions, and that it exits with 4 if it found a change, and otherwise with 0.
- That related properties and parts of one shorthand keep their ranks in the printed text of the
  shortened list, and that comparing a sheet with that text finds no change.
- That shortening and grouping pass their checks, and that a list gets shorter.
- The order of the groups and of the rules in each, that grouping gives way only where it has to, and
  the blank lines.
- That related properties keep just their winning declarations, unchanged and, until they're grouped,
  in order, and that no others are taken for related.
- The lines that are said to beat a dead declaration, and which differences are accidents.
- That an example is the lowest state that its `when` lines match, that no state is listed twice,
  the counts of states, and the order of everything.
- Speed, with time limits on 10,000 rules, on lists with a rule for each of 1,024 states, and on 24
  conditions. The time to shorten a list of tokens has to grow in step with it, and conditions that
  few rules use mustn't add much to `diff` on up to 200 themes (test/size.py).
- Memory, with a limit of 500 MB on 23 to 363 styles and 16 to 24 conditions, and for `compare` on
  250 styles and 24 conditions. The limit is 200 MB for up to 4,000 styles that each set a few of
  thousands of properties (test/memory.py).

The tests compare the answers with a model that looks at one state at a time, up to eight conditions,
and with the plain versions in src/plain/, up to twelve. They spread small sheets over as many as 20.
test/exact.py checks the built program's `report` in every state, on 30 sheets of 9 to 24 conditions,
its `compare` on 26 pairs of them, and its grouping on 74 more. test/readme.py runs the examples on
this page.

## Working on the program

Each state is one bit of a mask, and each rule in turn, from the strongest, subtracts the states that
it wins. The work is done on rows of 512 bits. These are the places to start in src/:

| Step | Where it is |
|-|-|
| Reading a sheet, and wording the answers | parser.stet and report.stet |
| Ranking the declarations, and finding those that win | cascade.stet and survey.stet |
| Telling which properties are related, and which are rivals | shorthands.stet and rivals.stet |
| `dead` | dead.stet |
| `diff` | difference.stet, which uses stack_difference.stet and contrast.stet |
| `shorten`'s edits, and then its grouping | shorten.stet and draft.stet, and then grouping/ |
| The checks of a shortened list | equivalence.stet, rank_checks/ and transcript.stet |
| `compare` | alignment.stet and changes.stet, which uses stack_difference.stet and rank_changes.stet |
| The slow twins that the tests compare with | plain/ and model.tests |

Run `stet prove --thorough` to prove the claims, and `stet test --thorough --scripts` to run all of
the tests. To run one of a script's checks alone, name it, as in
`PROGRAM=./untangle test/size.py token_lists`.
