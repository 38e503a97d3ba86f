// A sheet before an edit. new.rules is the same sheet afterward.
styles primary, cta, ghost
conditions small, large, icon

cta when small { color: white }
primary { padding: 8px }
primary when icon { padding-left: 32px }
cta { padding: 8px !important }
cta when icon { padding-left: 32px }
ghost { color: blue }
