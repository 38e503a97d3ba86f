# Notes

## Open questions
- **What is an accident?** SPEC.md doesn't say. Here a difference is an accident where both styles
  have both of the winning declarations, with the same conditions and values, so that only their
  order or an `!important` makes the styles differ. Other differences are reported without a verdict.
- **How many conditions?** SPEC.md asks for sixteen. Each one more doubles every mask, so a sheet
  with more than 24 (2 MB a mask) is refused with a message. Should styles have a limit too? `diff`
  keeps a mask for each pair of them, so with 24 conditions, 30 styles take 1.6 GB and 25 s, and 100
  take over 11 GB. With sixteen, 100 styles take 2 s.
- **How many rules?** SPEC.md doesn't say. Shortening slows with the square of the rules that set
  one property, so rule 7 fails for the longest lists. With sixteen conditions, a rule for each of
  1,024 states of five styles takes 1 to 2.5 s, 10,000 narrow rules for one property take 1 to 8 s,
  and a rule for each of the 65,536 states takes over three minutes. Lists like that would need
  another way to shorten, which might give other answers. Joining 20,000 rules into one takes about
  10 s.

## Rules that must always hold
1. The shortened list gives every property the same value in every allowed state, and leaves unset
   what was unset. That goes for the text that's printed.
2. A rule is called dead only if it wins nowhere, and every rule that wins nowhere is called dead.
3. Each reported difference comes with an allowed state in which it can be seen.
4. The differences are exact: none is left out, and each lists just the allowed states that show it.
5. `!important` beats more conditions, which beat a later place in the file.
6. The shortened list never has more rules or more declarations than mine.
7. A sheet with sixteen conditions is answered at once.
8. Wherever two related properties are both set, in any style and allowed state, the same one ranks
   higher in the shortened list as in mine.

## Other rules
- A rule is dead if none of its declarations wins in any of its styles. An empty rule is dead. One
  that wins but changes nothing isn't dead, though shortening drops it unless it sets a related
  property.
- "Always beaten by" names enough lines to beat a declaration everywhere, not every line that does.
- A property that's unset differs from one that has any value. It's shown as `(unset)`, so a value
  with that very text is refused.
- A difference's `when` lines may also match states that aren't allowed. Its example is its
  lowest-numbered state, so no condition can be turned off without leaving it.
- The shortened list may not be the shortest possible. It drops comments, and may reorder rules and
  drop conditions or `!important`, so it relies on the constraints being true.
- A dead declaration is enough to make its property related. The order that's kept is that of all of
  a style's related declarations, even two that aren't related to each other. One that wins in any
  of its rule's styles is kept in all of them, and its whole rule keeps its conditions.
- Names have ASCII letters, digits, `-` and `_`, and case matters. Styles are declared before the
  first rule, and conditions before they're used. They can't share a name or be a keyword.
- A line ends at LF, CR LF or CR, and a file may mix them.
- A value ends at the end of its line, or at a `;`, `}`, `!` or `//` outside quotes and parentheses.
  A `:` or `{` there is refused, as is a control character anywhere in it. Outside quotes, a run of
  blanks counts as one space.
- Repeating a condition in a selector is refused. `a and not a` is accepted, and matches nothing.
- Constraints that allow no state at all are refused.
