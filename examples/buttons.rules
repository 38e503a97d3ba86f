// Five button styles, as they were found after years of patches.
styles primary, cta, secondary, danger, ghost

conditions hovered, focused, pressed, disabled, loading, selected
conditions small, medium, large, dark, contrast, touch
conditions rtl, icon, wide, toolbar

one of small, medium, large
never pressed and disabled
never loading and not disabled
never touch and hovered

// The first design
all { radius: 4px; padding: 8px 16px; cursor: pointer }
primary { background: blue; color: white; weight: 600 }
secondary { background: silver; color: black; weight: 600 }
primary when hovered { background: navy }
secondary when hovered { background: gray }
all when small { padding: 4px 8px }
all when large { padding: 12px 24px }
all when disabled { background: gainsboro; cursor: not-allowed }
all when focused { outline: 2px solid blue }

// Marketing's copy of primary
cta { background: blue; color: white; weight: 600 }
cta when hovered { background: navy }

// Delete buttons, and quiet ones
danger { background: red; color: white; weight: 600 }
danger when hovered and not disabled { background: maroon }
danger when pressed and disabled { background: pink }
ghost { background: none; color: blue; weight: 400 }
ghost when hovered and not disabled { background: azure }

// Dark mode
secondary when dark { color: white }
ghost when dark { color: skyblue }
ghost when dark and small { color: skyblue }
all when focused and dark { outline: 2px solid white }

// The redesign
all { radius: 6px }
all when medium { padding: 8px 16px }
all when loading { cursor: progress !important }
all when loading and toolbar { cursor: wait }
primary when selected and icon { weight: 700 }
primary when selected and not icon { weight: 700 }
cta when selected { weight: 700 }
all when wide { width: 100% }
all when icon and rtl { direction: rtl }
all when touch and hovered { outline: none }

// Accessibility fixes
all when focused and contrast { outline: 3px solid black !important }
secondary when dark and contrast { color: white }
secondary when dark and not contrast { color: snow }
