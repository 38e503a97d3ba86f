# Notes

## Rules that must always hold
1. The shortened list gives every property the same value in every allowed state, and leaves unset
   what was unset. That goes for the text that's printed.
2. A rule is called dead just if it wins nowhere.
3. The differences are exact. None is left out, and each lists just the allowed states that show it,
   with one of those as its example.
4. `compare` reports every change and nothing else, each with a state that shows it, and exits with 0
   just when there's none, as between a sheet and itself or its shortened list. A change is another
   value, another order of two related properties that are set in both files, a style that's removed
   or added, or a state that only one file allows.
5. `!important` beats more conditions, which beat a later place in the file.
6. The shortened list never has more rules or more declarations than mine. Grouping it by style only
   moves whole rules, and those that name the same styles stay in order.
7. A sheet with sixteen conditions, and up to 10,000 rules with a few conditions each, is answered at
   once, and so are two of them in `compare`. These may take longer:
   - Shortening thousands of narrow rules for one property, or of overridden ones.
   - `diff`, for a long answer or for hundreds of values of one property.
   - Grouping, on the contrived sheets in which thousands of parts of one shorthand all pass each
     other. Rule 8 comes before speed there.
8. Wherever two related properties, or two parts of one shorthand, are both set, in any style and
   allowed state, the same one ranks higher in the shortened list as in mine.
9. Memory may grow with the file and with the answer, but not with pairs of styles times states, or
   with the properties that a style never sets. That goes for `compare` and its partners too.

## Other rules
- More than 24 conditions in one file are a mistake in that file (code 1), in `compare` too.
- A difference is an accident where both styles have both of the winning declarations, with the same
  conditions and values, so that only their order or an `!important` makes the styles differ. Other
  differences are reported without a verdict, as are all of `compare`'s changes.
- A rule is dead if none of its declarations wins in any of its styles. An empty rule is dead. One
  that wins but changes nothing isn't dead, though shortening drops it unless it sets a related
  property.
- "Always beaten by" names enough lines to beat a declaration everywhere, not every line that does.
- A property that's unset differs from one that has any value. It's shown as `(unset)`, so a value
  with that very text is refused.
- A difference's `when` lines may also match states that aren't allowed. Its example is its
  lowest-numbered state, so no condition can be turned off without leaving it.
- The shortened list may not be the shortest possible. It drops comments, and may reorder rules and
  drop conditions or `!important`, so it relies on the constraints being true.
- A rule that names every style is in the shortened list's first group, however it was written.
- A dead declaration is enough to make its property related, or a shorthand. Until the list is
  grouped, all of a style's related declarations stay in order, even two that aren't related to each
  other. One that wins in any of its rule's styles is kept in all of them, and its whole rule keeps
  its conditions.
- `p-` is a part of `p`, though it isn't related to it. Where `p` has another part, `p-` is kept as a
  related property is, and keeps its rank against the other parts, but not against `p`.
- Names have ASCII letters, digits, `-` and `_`, and case matters. Styles are declared before the
  first rule, and conditions before they're used. They can't share a name or be a keyword.
- A line ends at LF, CR LF or CR, and a file may mix them.
- A value ends at the end of its line, or at a `;`, `}`, `!` or `//` outside quotes and parentheses.
  A `:` or `{` there is refused, as is a control character anywhere in it. Outside quotes, a run of
  blanks counts as one space. An unusual space that's outside any value, as after `!important`, is
  refused as a mistake in the notation, without its code.
- Repeating a condition in a selector is refused. `a and not a` is accepted, and matches nothing.
- Constraints that allow no state at all are refused.
- If two files allow no state in common, `compare` calls every partner unchanged, in 0 states. It
  still exits with 4, since the allowed states differ.
- A condition that only one file declares is no change by itself, but it doubles the counts of states.
- `compare` reports a change of rank even where a value changed too.
- `compare` refuses a malformed rename before it reads the files, and a repeated old style even if
  both renames say the same.
