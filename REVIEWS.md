# Reviews

## 2027-01-07, at 9f7f2ca

I found no wrong answer and no panic. I found two kinds of sheet that break rule 7 in NOTES.md, which
says that sixteen conditions and up to 10,000 rules are answered at once.

### What I tried
- About 48,000 drawn sheets of up to 5 conditions, and 770 of 7 to 11, against a model of my own that
  looks at one state at a time. That checked dead rules and what beats them, differences, accidents,
  examples, counts, the shortened list's values and ranks, that a list is out of order only if
  sorting it would change something, and `compare` after edits and renames. Another 280,000 sheets
  went through `shorten` alone.
- Values that look like the notation, names that look like keywords, a byte-order mark, mixed line
  ends, and empty, doubled and cut-off files. Links, pipes, a full disk, and `shorten` piped into
  itself and into `compare`.
- Times on 400 drawn sheets of 10,000 rules, where `report` usually took a fraction of a second and
  at worst 5 s, and on some 25 sheets that were built to be hard. Times are for four cores.

### Bugs

**1. `diff` takes minutes where many styles have properties of their own.**

    print("styles " + ", ".join(f"s{i}" for i in range(100)))
    print("conditions " + ", ".join(f"c{i}" for i in range(16)))
    for i in range(10000): print(f"s{i % 100} {{ --t{i}: 1 }}")

This Python writes 100 styles with 100 variables each, as themes might have. Rule 7 covers it, and
README.md warns of no such cost. `diff` took **107 s**. The answer is long, but that isn't why:
without the `conditions` line, which no rule uses, it prints as many lines in 2 s. With 200 styles
and 2,000 rules it took 66 s, and with 100 styles and 1,000 rules of the same kind, 11 s.

**2. `shorten` and `report` slow down with the square of the rules that join into one.**

    print("styles a, b, c, d, e")
    print("conditions " + ", ".join(f"c{i}" for i in range(16)))
    for i in range(10000): print(f"all {{ --token-{i}: 1 }}")

This is a list of design tokens, with a rule for each. It should be answered at once: rule 7 excepts
only thousands of narrow rules for one property, and here each property has one rule. `shorten` took
5.3 s, against 0.1 s for as many declarations written as one rule. It took 1.3 s for 5,000 rules, 21 s
with 20 styles, and **89 s** with 20 styles and four tokens in each rule.

### For the owner to decide
These follow the written rules, but could hurt. Each sheet begins with `styles a, b`.

- **`shorten` can change what a browser draws, and `compare` then says "unchanged" and exits with 0.**
  It happens with properties that overlap but aren't related by name. README.md admits it, but the
  program gives no warning. Should it know CSS's shorthands, or warn of them?
  - `a { border-top: 1px solid red }` and then `all { border-color: blue }` are swapped by grouping,
    so a's top border turns from blue to red. This is the second open question in NOTES.md.
  - Of `all { line-height: 2 }`, `a { font: 12px serif }` and `a { line-height: 2 }`, the last is
    dropped, so `font` now resets a's line height.
- **`diff` calls two styles identical that a browser draws differently,** as with
  `a { padding: 8px; padding-left: 0 }` and `b { padding-left: 0; padding: 8px }`. `compare` counts
  that same swap as a change. Should `diff` too?
- **A fallback for older browsers is called dead, and dropped:** the `100px` in
  `a { width: 100px; width: fit-content }`.
- **A CSS comment after a value is read as part of it, with no warning.** So `color: red /* brand */`
  differs from `color: red`, and `a { margin: 0 /* was 4px; color: blue */ }` sets `color` to
  `blue */`. Should `/*` outside quotes be refused?

## 2027-01-07, at 1b50db4

A second review of the same code, looking where the first didn't. I too found no wrong answer about a
sheet, and no panic. I found three more kinds of sheet that break rule 7 or rule 9 in NOTES.md.

### What I tried
- About 19,000 drawn sheets against a model of my own, most of them larger than the first review's:
  up to 19 conditions, 40 styles and dozens of values for a property. Another 380 had from 140 styles
  and 16 conditions to 13 styles and 22, enough for `diff` to take them in batches. That checked dead
  rules and what beats them, differences of styles named in any order, accidents, counts, examples,
  cited lines, `shorten` run twice, and `compare` with renames, shuffled names and other constraints.
- 50,000 sheets with stray punctuation and Unicode in their values. Each was refused with code 1, or
  was unchanged from its shortened list.
- Names that look like options, a folder for a file, closed input and output, UTF-16, a 20 MB value,
  and one core against four.
- Time and peak memory on some 45 sheets that were built to be hard. Times are for four cores.

### Bugs
Each sheet is written by this Python, followed by the lines under its heading.

    print("styles " + ", ".join(f"s{i}" for i in range(STYLES)))
    print("conditions " + ", ".join(f"c{i}" for i in range(16)))

**1. `shorten` and `report` slow down with the square of the overridden rules that have no `when`.**

    for i in range(10000):
        print(f"all {{ color: v{i}; background: v{i}; border: v{i}; outline: v{i} }}")

Each rule overrides the one before, so the shortened list is just the last. Rule 7 says that it's
answered at once, and excepts only narrow rules. With 100 styles, `shorten` took **130 s** and `report`
144 s, though `dead` finds the 9,999 dead rules in 3 s. With `all when c0` for `all`, `shorten` took
4 s. It took 4.5 s with five styles, and 20 s with 20 styles, or 4.7 s for half as many rules. Unlike
in the first review's second bug, no rules need joining.

**2. Memory grows with styles times properties, even where a style never sets the property.**

    for i in range(10000): print(f"s{i % STYLES} {{ --t{i}: 1 }}")

With 2,000 styles, this is a 216 KB file of components with five variables each. Rule 9 lets memory
grow with the file and the answer, and `dead` answers in one line. It took **1.4 GB**, `shorten` took
1.9 GB and 14 s, and comparing the file with itself took **2.9 GB**. Half of the styles and rules take
a quarter of that. If the styles share five names (`--t{i // STYLES}`), each command takes under 20 MB
and 0.1 s. The first review's first bug has a sheet like this, but is about the time of `diff`.

**3. `diff` takes a minute where styles share a property that has thousands of values.**

    from itertools import combinations
    groups = [g for k in (2, 3, 4) for g in combinations(range(16), k)]
    for i, g in enumerate(groups):
        print("all when", " and ".join(f"c{c}" for c in g), f"{{ color: v{i}; background: v{i} }}")
    for s in range(STYLES): print(f"s{s} {{ color: x{s}; background: x{s} }}")

With 100 styles this has 2,600 rules of up to four conditions, so rule 7 covers it. The styles differ
only in their defaults. `diff` took **51 to 58 s** and 1.9 GB. With `v{i % 9}` for `v{i}`, it prints an
answer of the same size in 0.4 s. It took 14 s with 50 styles, and 2 s with 20. README.md warns that
many values take more memory, but not more time. Of the three, this sheet is the least likely.

**4. (Slight.) After a byte-order mark, an error on line 1 is one column too far right.**
`styles a a { c: é😀`, then U+00A0 and `x }`, is refused at 1:19. With the mark, which an editor
doesn't show, it should be too, but it's refused at 1:20.

### For the owner to decide
These follow the written rules, but could hurt. Each small sheet begins with `styles a, b`.

- **`shorten` drops an `!important` that only beats something outside the sheet,** such as an inline
  style or a framework's rule. `a { color: red !important }` becomes `a { color: red }`, and `compare`
  exits with 0. NOTES.md allows it, but README.md never says so. Should it be kept, or pointed out?
- **Two more ways for `shorten` to change what a browser draws,** while `compare` exits with 0:
  - `a { all: unset }` and then `all { color: red }` are swapped, so the reset wipes out a's color.
    Buttons often have that reset, and it can't be written out as its parts, as README.md advises.
  - `a { Color: red }` and then `all { color: blue }` are swapped, so a turns from blue to red. Case
    matters in a name here, but not in CSS's own properties. Should such a pair be refused?
- **With 24 conditions, a 10 KB sheet can take `diff` 2.5 GB.** It had five styles, an `all` rule with
  a color of its own for each of the 276 pairs of conditions, and `s0 { color: red }`. README.md says
  only that more than ten values need more memory.
