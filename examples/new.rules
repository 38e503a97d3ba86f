// This is old.rules after an edit that merged cta into primary.
styles primary, link
conditions small, large, icon
at most one of small, large

primary { padding: 8px }
primary when icon { padding-left: 32px }
link { color: blue }
