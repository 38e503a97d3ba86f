# Reviews

## 2027-01-07, at 9f7f2ca

I found no wrong answer and no panic. I found two kinds of sheet that break rule 7 in NOTES.md, which
says that sixteen conditions and up to 10,000 rules are answered at once.

### What I tried
- About 48,000 drawn sheets of up to 5 conditions, and 770 of 7 to 11, against a model of my own that
  looks at one state at a time. That checked dead rules and what beats them, differences, accidents,
  examples, counts, the shortened list's values and ranks, that a list is out of order only if
  sorting it would change something, and `compare` after edits and renames. Another 280,000 sheets
  went through `shorten` alone.
- Values that look like the notation, names that look like keywords, a byte-order mark, mixed line
  ends, and empty, doubled and cut-off files. Links, pipes, a full disk, and `shorten` piped into
  itself and into `compare`.
- Times on 400 drawn sheets of 10,000 rules, where `report` usually took a fraction of a second and
  at worst 5 s, and on some 25 sheets that were built to be hard. Times are for four cores.

### Bugs

**1. `diff` takes minutes where many styles have properties of their own.**

    print("styles " + ", ".join(f"s{i}" for i in range(100)))
    print("conditions " + ", ".join(f"c{i}" for i in range(16)))
    for i in range(10000): print(f"s{i % 100} {{ --t{i}: 1 }}")

This Python writes 100 styles with 100 variables each, as themes might have. Rule 7 covers it, and
README.md warns of no such cost. `diff` took **107 s**. The answer is long, but that isn't why:
without the `conditions` line, which no rule uses, it prints as many lines in 2 s. With 200 styles
and 2,000 rules it took 66 s, and with 100 styles and 1,000 rules of the same kind, 11 s.

**2. `shorten` and `report` slow down with the square of the rules that join into one.**

    print("styles a, b, c, d, e")
    print("conditions " + ", ".join(f"c{i}" for i in range(16)))
    for i in range(10000): print(f"all {{ --token-{i}: 1 }}")

This is a list of design tokens, with a rule for each. It should be answered at once: rule 7 excepts
only thousands of narrow rules for one property, and here each property has one rule. `shorten` took
5.3 s, against 0.1 s for as many declarations written as one rule. It took 1.3 s for 5,000 rules, 21 s
with 20 styles, and **89 s** with 20 styles and four tokens in each rule.

### For the owner to decide
These follow the written rules, but could hurt. Each sheet begins with `styles a, b`.

- **`shorten` can change what a browser draws, and `compare` then says "unchanged" and exits with 0.**
  It happens with properties that overlap but aren't related by name. README.md admits it, but the
  program gives no warning. Should it know CSS's shorthands, or warn of them?
  - `a { border-top: 1px solid red }` and then `all { border-color: blue }` are swapped by grouping,
    so a's top border turns from blue to red. This is the second open question in NOTES.md.
  - Of `all { line-height: 2 }`, `a { font: 12px serif }` and `a { line-height: 2 }`, the last is
    dropped, so `font` now resets a's line height.
- **`diff` calls two styles identical that a browser draws differently,** as with
  `a { padding: 8px; padding-left: 0 }` and `b { padding-left: 0; padding: 8px }`. `compare` counts
  that same swap as a change. Should `diff` too?
- **A fallback for older browsers is called dead, and dropped:** the `100px` in
  `a { width: 100px; width: fit-content }`.
- **A CSS comment after a value is read as part of it, with no warning.** So `color: red /* brand */`
  differs from `color: red`, and `a { margin: 0 /* was 4px; color: blue */ }` sets `color` to
  `blue */`. Should `/*` outside quotes be refused?
