styles primary, cta
conditions hovered, disabled

cta { background: green }
primary, cta { background: blue; color: white }
primary when hovered { background: navy }
all when disabled { background: gray }
cta when hovered { background: navy; color: white }
