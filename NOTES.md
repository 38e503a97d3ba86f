# Notes

## Open questions
- **What is an accident?** SPEC.md doesn't say. Here a difference is an accident where both styles
  have both of the winning declarations, with the same conditions and values, so that only their
  order or an `!important` makes the styles differ. Other differences are reported without a verdict.
- **How many conditions?** SPEC.md asks for sixteen. Each one more doubles every mask, so a sheet
  with more than 24 (2 MB a mask) is refused with a message, and not left to run out of memory.
- **Should it know CSS?** It doesn't. `#fff` and `white` are different values, and `padding` and
  `padding-left` are unrelated properties, so write shorthands out before trusting a shortened list.

## Rules that must always hold
1. The shortened list gives every property the same value in every allowed state, and leaves unset
   what was unset.
2. A rule is called dead only if it wins nowhere, and every rule that wins nowhere is called dead.
3. Each reported difference comes with an allowed state in which it can be seen.
4. The differences are exact: none is left out, and each lists just the allowed states that show it.
5. `!important` beats more conditions, which beat a later place in the file.
6. The shortened list never has more rules or more declarations than mine.
7. A sheet with sixteen conditions is answered at once.
