// These tests run the real main on a simulated machine.
import server/scenarios { CommandResult, run_command, write_file }

const sample = """
  styles solid, copy, ghost
  conditions hovered, disabled, dark
  never hovered and dark
  solid, copy \{ color: blue }
  solid when hovered \{ color: navy }
  solid, copy when disabled \{ color: gray }
  copy when hovered \{ color: navy }
  solid when hovered and dark \{ color: white }
  copy \{ color: blue; border: none }
  """

fn with_tool(scene: fn()) {
  scenarios.run(main, autostart: false, files: [("in", sample)], scene)
}

fn printed(text: Str) -> CommandResult { CommandResult { stdout: "{text}\n" } }

fn refused(exit_code: u8, message: Str) -> CommandResult {
  CommandResult { exit_code, stderr: "untangle: {message}\n" }
}

test "show gives each style's values in a state" with scenarios {
  expected = """
    solid  color: gray     line 6
    copy   color: navy     line 7
           border: none    line 9
    ghost  nothing is set
    """
  with_tool(() => {
    expect run_command("show in hovered disabled") == printed(expected)
    expect run_command("show - disabled hovered", input: sample) == printed(expected)
  })
}

test "show gives the winner by importance, then conditions, then place" with scenarios {
  input = """
    styles primary, ghost
    conditions hovered, disabled, dark
    primary \{ background: blue; color: white }
    primary when disabled \{ background: gray !important }
    primary when hovered and dark \{ background: navy }
    primary when dark \{ color: snow }
    primary when hovered \{ color: ivory }
    """
  expected = """
    primary  background: gray  line 4
             color: ivory      line 7
    ghost    nothing is set
    """
  with_tool(() => {
    expect run_command("show - dark hovered disabled", input: input) == printed(expected)
  })
}

test "show refuses a state that lacks one of a group" with scenarios {
  input =
    "styles primary\nconditions small, large\none of small, large\nprimary \{ color: white }\n"
  with_tool(() => {
    expect run_command("show -", input: input)
      == refused(2, "the sheet's constraints don't allow that state")
  })
}

test "dead says why each rule never wins" with scenarios {
  expected = """
    Dead rules: 1 of 6
      line 8: solid when hovered and dark \{ color: white }
        matches no allowed state
    """
  others = "styles a conditions x\na \{p:0}\na when x \{p:1; p:2}\na when not x \{p:3}\na \{}"
  expected_of_others = """
    Dead rules: 2 of 4
      line 2: a \{ p: 0 }
        always beaten by lines 3, 4
      line 5: a \{}
        sets nothing

    Dead declarations in other rules: 1
      line 3: p: 1
        always beaten by line 3
    """
  with_tool(() => {
    expect run_command("dead in") == printed(expected)
    expect run_command("dead -", input: others) == printed(expected_of_others)
    expect run_command("dead -") == printed("Dead rules: 0 of 0")
  })
}

test "dead counts lines that end in LF, CR LF or CR" with scenarios {
  input = "styles link, chip\r\nconditions small, large\rone of small, large // sizes\r"
    + "link \{ padding: 8px }\nlink when small \{ padding: 4px }\r\n"
    + "link when large \{ padding: 12px; color: red; color: blue }\n"
    + "chip when small and large \{ color: red }\nchip \{}\n"
  expected = """
    Dead rules: 3 of 5
      line 4: link \{ padding: 8px }
        always beaten by lines 5, 6
      line 7: chip when small and large \{ color: red }
        matches no allowed state
      line 8: chip \{}
        sets nothing

    Dead declarations in other rules: 1
      line 6: color: red
        always beaten by line 6
    """
  with_tool(() => {
    expect run_command("dead -", input: input) == printed(expected)
  })
}

test "diff gives each difference's states, and one to look at" with scenarios {
  expected = """
    Differences in 6 allowed states, closest pair first
      solid and copy differ, partly by accident, in 6 states: color, border

    solid and copy
      color: gray in solid, navy in copy
        when hovered and disabled
        see it with: hovered disabled (line 6 against line 7)
        accident: both styles have both rules, and rank them differently
      border: (unset) in solid, none in copy
        in every state
        see it with: all conditions off (no rule against line 9)
    """
  with_tool(() => {
    expect run_command("diff in solid copy") == printed(expected)
  })
}

test "diff compares every pair, closest first" with scenarios {
  input = "styles a, b, c conditions x, y\nall \{p:0}\na when x \{p:1}\na when y \{p:1}"
  expected = """
    Differences in 4 allowed states, closest pair first
      b and c are identical
      a and b differ in 3 states: p
      a and c differ in 3 states: p

    a and b
      p: 1 in a, 0 in b
        when x
          or y
        see it with: x (line 3 against line 2)

    a and c
      p: 1 in a, 0 in c
        when x
          or y
        see it with: x (line 3 against line 2)
    """
  with_tool(() => {
    expect run_command("diff -", input: input) == printed(expected)
    expect run_command("diff -", input: "styles a")
      == printed("There are no two styles to compare.")
  })
}

test "diff takes two styles in the order that they're named" with scenarios {
  input = """
    styles primary, cta, ghost
    conditions hovered, disabled
    primary, cta \{ background: blue }
    primary when hovered \{ background: navy }
    all when disabled \{ background: gray }
    cta when hovered \{ background: navy }
    cta \{ weight: 700 }
    """
  expected = """
    Differences in 4 allowed states, closest pair first
      cta and primary differ, partly by accident, in 4 states: background, weight

    cta and primary
      background: navy in cta, gray in primary
        when hovered and disabled
        see it with: hovered disabled (line 6 against line 5)
        accident: both styles have both rules, and rank them differently
      weight: 700 in cta, (unset) in primary
        in every state
        see it with: all conditions off (line 7 against no rule)
    """
  with_tool(() => {
    expect run_command("diff - cta primary", input: input) == printed(expected)
  })
}

test "diff lists pairs that are equally close in the order of the styles" with scenarios {
  input = """
    styles link, chip, tab
    conditions hovered, focused
    all \{ color: blue }
    link when hovered \{ color: navy }
    link when focused \{ color: navy }
    tab when hovered \{ color: navy }
    tab when focused \{ color: navy }
    """
  expected = """
    Differences in 4 allowed states, closest pair first
      link and tab are identical
      link and chip differ in 3 states: color
      chip and tab differ in 3 states: color

    link and chip
      color: navy in link, blue in chip
        when hovered
          or focused
        see it with: hovered (line 4 against line 3)

    chip and tab
      color: blue in chip, navy in tab
        when hovered
          or focused
        see it with: hovered (line 3 against line 6)
    """
  with_tool(() => {
    expect run_command("diff -", input: input) == printed(expected)
  })
}

test "shorten prints a whole sheet" with scenarios {
  expected = """
    // Shortened from 6 rules (7 declarations) to 5 rules (5 declarations).
    styles solid, copy, ghost
    conditions hovered, disabled, dark
    never hovered and dark

    solid, copy \{ color: blue }

    solid when hovered \{ color: navy }

    solid, copy when disabled \{ color: gray }

    copy when hovered \{ color: navy }
    copy \{ border: none }
    """
  with_tool(() => { expect run_command("shorten in") == printed(expected) })
}

// `report` has to end with the same list.
fn expect_shortened(input: Str, expected: Str) {
  with_tool(() => {
    expect run_command("shorten -", input: input) == printed(expected)
    expect run_command("report -", input: input).stdout.ends_with("\n{expected}\n")
  })
}

test "shorten puts the rules for every style first, and then each style's own" with scenarios {
  input = """
    styles primary, cta
    conditions hovered, disabled
    cta \{ background: green }
    primary \{ background: blue }
    all \{ radius: 6px }
    primary when hovered \{ background: navy }
    all when disabled \{ cursor: not-allowed }
    """
  expected = """
    // Shortened from 5 rules (5 declarations) to 5 rules (5 declarations).
    styles primary, cta
    conditions hovered, disabled

    all \{ radius: 6px }
    all when disabled \{ cursor: not-allowed }

    primary \{ background: blue }
    primary when hovered \{ background: navy }

    cta \{ background: green }
    """
  expect_shortened(input, expected)
}

test "shorten puts rules for more styles first, and ties go by the styles line" with scenarios {
  input = """
    styles primary, cta, danger, ghost
    conditions hovered, focused, small, icon, wide
    ghost when hovered \{ color: skyblue }
    cta, danger when small \{ weight: 600 }
    danger, primary when icon \{ gap: 4px }
    cta, danger, ghost when wide \{ width: 100% }
    primary, cta when hovered \{ shadow: soft }
    ghost, danger, cta, primary when focused \{ outline: 2px solid blue }
    primary \{ color: white }
    """
  expected = """
    // Shortened from 7 rules (7 declarations) to 7 rules (7 declarations).
    styles primary, cta, danger, ghost
    conditions hovered, focused, small, icon, wide

    all when focused \{ outline: 2px solid blue }

    cta, danger, ghost when wide \{ width: 100% }

    primary, cta when hovered \{ shadow: soft }

    primary, danger when icon \{ gap: 4px }

    cta, danger when small \{ weight: 600 }

    primary \{ color: white }

    ghost when hovered \{ color: skyblue }
    """
  expect_shortened(input, expected)
}

test "shorten keeps the order of rules that name the same styles" with scenarios {
  input = """
    styles secondary, danger
    conditions hovered, dark, small, large
    at most one of small, large
    danger when hovered and dark \{ background: pink }
    secondary when dark \{ color: white }
    danger \{ background: red }
    all when large \{ padding: 12px }
    secondary \{ color: black }
    danger when hovered \{ background: maroon }
    all when small \{ padding: 4px }
    """
  expected = """
    // Shortened from 7 rules (7 declarations) to 7 rules (7 declarations).
    styles secondary, danger
    conditions hovered, dark, small, large
    at most one of small, large

    all when large \{ padding: 12px }
    all when small \{ padding: 4px }

    secondary when dark \{ color: white }
    secondary \{ color: black }

    danger when hovered and dark \{ background: pink }
    danger \{ background: red }
    danger when hovered \{ background: maroon }
    """
  expect_shortened(input, expected)
}

test "shorten groups the rules that are left after joining and dropping" with scenarios {
  input = """
    styles primary, cta, ghost
    conditions hovered, pressed, disabled
    never pressed and disabled
    ghost \{ color: blue }
    cta \{ background: blue; weight: 700 }
    primary \{ background: blue; weight: 700 }
    ghost when pressed and disabled \{ color: pink }
    primary when hovered \{ background: navy }
    ghost when hovered \{ color: skyblue }
    all \{ radius: 4px }
    """
  expected = """
    // Shortened from 7 rules (9 declarations) to 5 rules (6 declarations).
    styles primary, cta, ghost
    conditions hovered, pressed, disabled
    never pressed and disabled

    all \{ radius: 4px }

    primary, cta \{ background: blue; weight: 700 }

    primary when hovered \{ background: navy }

    ghost \{ color: blue }
    ghost when hovered \{ color: skyblue }
    """
  expect_shortened(input, expected)
}

test "shorten groups rules with related properties too" with scenarios {
  input = """
    styles link, chip
    conditions icon, hovered
    chip \{ padding: 4px }
    link when hovered \{ color: navy }
    chip when icon \{ padding-left: 24px }
    link \{ color: blue }
    """
  expected = """
    // Shortened from 4 rules (4 declarations) to 4 rules (4 declarations).
    styles link, chip
    conditions icon, hovered

    link when hovered \{ color: navy }
    link \{ color: blue }

    chip \{ padding: 4px }
    chip when icon \{ padding-left: 24px }
    """
  expect_shortened(input, expected)
}

test "report groups its list, and cites the lines of the file" with scenarios {
  input = """
    styles primary, danger
    conditions hovered
    danger \{ background: red }
    primary \{ background: blue }
    danger when hovered and not hovered \{ background: pink }
    all when hovered \{ cursor: pointer }
    """
  expected = """
    Dead rules: 1 of 4
      line 5: danger when hovered and not hovered \{ background: pink }
        matches no allowed state

    Differences in 2 allowed states, closest pair first
      primary and danger differ in 2 states: background

    primary and danger
      background: blue in primary, red in danger
        in every state
        see it with: all conditions off (line 4 against line 3)

    // Shortened from 4 rules (4 declarations) to 3 rules (3 declarations).
    styles primary, danger
    conditions hovered

    all when hovered \{ cursor: pointer }

    primary \{ background: blue }

    danger \{ background: red }
    """
  with_tool(() => {
    expect run_command("report -", input: input) == printed(expected)
  })
}

test "shorten prints no blank line among the rules of a sheet with one style" with scenarios {
  input = """
    styles primary
    conditions hovered, dark
    primary when hovered and dark \{ color: snow }
    primary \{ color: white }
    primary when dark \{ background: black }
    """
  expected = """
    // Shortened from 3 rules (3 declarations) to 3 rules (3 declarations).
    styles primary
    conditions hovered, dark

    primary when hovered and dark \{ color: snow }
    primary \{ color: white }
    primary when dark \{ background: black }
    """
  expect_shortened(input, expected)
}

test "shorten leaves a group in pieces, if a value or a rank depends on it" with scenarios {
  input = """
    styles primary, cta
    conditions hovered, disabled, icon, small
    cta when icon \{ padding-left: 24px }
    primary when hovered \{ background: navy }
    all \{ radius: 6px }
    all when disabled \{ background: gray }
    all when small \{ padding: 4px }
    primary \{ color: white }
    """
  expected = """
    // Shortened from 6 rules (6 declarations) to 6 rules (6 declarations).
    styles primary, cta
    conditions hovered, disabled, icon, small

    all \{ radius: 6px }

    primary when hovered \{ background: navy }

    all when disabled \{ background: gray }

    cta when icon \{ padding-left: 24px }

    all when small \{ padding: 4px }

    primary \{ color: white }
    """
  expect_shortened(input, expected)
}

test "shorten keeps two parts of one shorthand in order" with scenarios {
  input = """
    styles primary, cta
    conditions focused, error
    primary \{ border: 1px solid gray }
    primary when focused \{ border-top: 2px solid blue }
    all when error \{ border-color: red }
    """
  expected = """
    // Shortened from 3 rules (3 declarations) to 3 rules (3 declarations).
    styles primary, cta
    conditions focused, error

    primary \{ border: 1px solid gray }
    primary when focused \{ border-top: 2px solid blue }

    all when error \{ border-color: red }
    """
  expect_shortened(input, expected)
}

test "grouping gives way only for the parts that have to stay in order" with scenarios {
  input = """
    styles link, chip
    conditions icon, small
    chip \{ padding: 8px }
    chip when icon \{ padding-left: 24px }
    link \{ color: blue }
    all when small \{ padding-inline: 4px }
    """
  expected = """
    // Shortened from 4 rules (4 declarations) to 4 rules (4 declarations).
    styles link, chip
    conditions icon, small

    chip \{ padding: 8px }
    chip when icon \{ padding-left: 24px }

    all when small \{ padding-inline: 4px }

    link \{ color: blue }
    """
  expect_shortened(input, expected)
}

test "parts of one shorthand are grouped if no allowed state has both" with scenarios {
  input = """
    styles link, chip
    conditions icon, small
    never icon and small
    chip \{ padding: 8px }
    chip when icon \{ padding-left: 24px }
    link \{ color: blue }
    all when small \{ padding-inline: 4px }
    """
  expected = """
    // Shortened from 4 rules (4 declarations) to 4 rules (4 declarations).
    styles link, chip
    conditions icon, small
    never icon and small

    all when small \{ padding-inline: 4px }

    link \{ color: blue }

    chip \{ padding: 8px }
    chip when icon \{ padding-left: 24px }
    """
  expect_shortened(input, expected)
}

test "parts of one shorthand are grouped if their conditions settle their ranks" with scenarios {
  input = """
    styles primary, cta
    conditions focused, error, wide
    primary \{ border: 1px solid gray; margin: 0 }
    primary when focused \{ border-top: 2px solid blue }
    all when error and wide \{ border-color: red }
    all when wide \{ margin-left: auto }
    """
  expected = """
    // Shortened from 4 rules (5 declarations) to 4 rules (5 declarations).
    styles primary, cta
    conditions focused, error, wide

    all when error and wide \{ border-color: red }
    all when wide \{ margin-left: auto }

    primary \{ border: 1px solid gray; margin: 0 }
    primary when focused \{ border-top: 2px solid blue }
    """
  expect_shortened(input, expected)
}

test "a part whose name ends at the dash may pass its shorthand, but not another part"
    with scenarios {
  input = """
    styles a, b
    conditions x, y, z
    a when x \{ p-: 1 }
    all when y \{ p: 2 }
    b when x \{ p-: 3 }
    all when z \{ p-x: 4 }
    """
  expected = """
    // Shortened from 4 rules (4 declarations) to 4 rules (4 declarations).
    styles a, b
    conditions x, y, z

    all when y \{ p: 2 }

    a when x \{ p-: 1 }

    b when x \{ p-: 3 }

    all when z \{ p-x: 4 }
    """
  expect_shortened(input, expected)
}

test "report gives all three answers" with scenarios {
  with_tool(() => {
    parts = ["dead in", "diff in", "shorten in"].map(command => run_command(command).stdout)
    expect run_command("report in") == CommandResult { stdout: parts.join("\n") }
  })
}

test "a bad sheet exits with 1, and a bad request with 2" with scenarios {
  with_tool(() => {
    expect run_command("show -", input: "styles a\nb") == refused(1, "-:2:1: there's no style b")
    expect run_command("show -", input: [0xff]) == refused(1, "- isn't UTF-8 text")
    expect run_command("show x") == refused(2, "\"x\": no such file or folder")
    expect run_command("show in tiny") == refused(2, "there's no condition tiny")
    expect run_command("show in hovered dark")
      == refused(2, "the sheet's constraints don't allow that state")
    expect run_command("diff in solid tiny") == refused(2, "there's no style tiny")
    expect run_command("diff in solid solid") == refused(2, "name at least two styles, or none")
    expect run_command("").exit_code == 2
  })
}

test "the constraint that leaves no state allowed is refused" with scenarios {
  input = """
    styles primary
    conditions light, dark
    one of light, dark
    never light
    never dark
    primary \{ color: white }
    """
  with_tool(() => {
    expect run_command("report -", input: input)
      == refused(1, "-:5:1: after this constraint, no state is allowed")
  })
}

test "a hidden space in a value is refused, unless it's in quotes" with scenarios {
  pasted = "styles a, b\na \{ padding: 8px 16px }\nb \{ padding: 8px\u{a0}16px }\n"
  quoted = "styles a\na \{ content: \"1\u{a0}kg\" } // a\u{a0}note\n"
  expected = """
    // Shortened from 1 rule (1 declaration) to 1 rule (1 declaration).
    styles a

    a \{ content: "1\u{a0}kg" }
    """
  with_tool(() => {
    expect run_command("diff -", input: pasted)
      == refused(1, "-:3:17: a value can't have the space U+00A0 outside quotes")
    expect run_command("dead -", input: "styles a\na \{ color: red\u{200b}; margin: 0 }\n")
      == refused(1, "-:2:15: a value can't have the space U+200B outside quotes")
    expect run_command("shorten -", input: quoted) == printed(expected)
  })
}

test "a CSS comment in a value is refused, unless it's in quotes or a comment" with scenarios {
  message = "a value can't have /* outside quotes, so use // for a comment"
  hiding = "styles a, b\na \{ margin: 0 /* was 4px; color: blue */ }\n"
  nested = "styles a\na \{\n  color: rgb(0, 0, /* brand */ 128)\n}\n"
  harmless = """
    styles a
    conditions wide
    a \{ content: "/* new */" } // /* not a value */
    a when wide \{ width: calc(2*50%/3) }
    """
  expected = """
    // Shortened from 2 rules (2 declarations) to 2 rules (2 declarations).
    styles a
    conditions wide

    a \{ content: "/* new */" }
    a when wide \{ width: calc(2*50%/3) }
    """
  with_tool(() => {
    write_file("old", "styles a\na \{ color: rgb(0, 0, 128) }\n")
    expect run_command("report -", input: hiding) == refused(1, "-:2:15: {message}")
    expect run_command("compare old -", input: nested) == refused(1, "-:3:20: {message}")
    expect run_command("shorten -", input: harmless) == printed(expected)
  })
}

fn changed(text: Str) -> CommandResult { CommandResult { ..printed(text), exit_code: 4 } }

// Either file may come from standard input.
fn expect_comparison(before: Str, after: Str, expected: CommandResult, renames: Str = "") {
  with_tool(() => {
    write_file("old", before)
    write_file("new", after)
    expect run_command("compare old new {renames}") == expected
    expect run_command("compare - new {renames}", input: before) == expected
    expect run_command("compare old - {renames}", input: after) == expected
  })
}

test "compare exits with 0 if the sheets are only written differently" with scenarios {
  before = """
    styles primary, cta, ghost
    conditions hovered, small, large, legacy
    at most one of small, large
    primary \{ background: blue }
    cta \{ background: blue !important }
    primary, cta when hovered \{ background: navy !important }
    all when small and large \{ color: red }
    ghost \{ color: blue }
    """
  after = """
    styles ghost, primary
    conditions large, small, hovered
    never small and large
    ghost \{ color: blue }
    primary when hovered \{ background: navy }
    primary when not hovered \{ background: blue }
    """
  expected = """
    Compared in 12 states that both files allow
      primary is unchanged
      cta as primary is unchanged
      ghost is unchanged
    """
  expect_comparison(before, after, printed(expected), "cta=primary")
}

test "compare shows what a dropped !important changed" with scenarios {
  before = """
    styles primary, ghost
    conditions loading, toolbar
    all \{ cursor: pointer }
    all when loading \{ cursor: progress !important }
    all when loading and toolbar \{ cursor: wait }
    """
  after = """
    styles primary, ghost
    conditions loading, toolbar
    all when loading and toolbar \{ cursor: wait }
    all when loading \{ cursor: progress }
    all \{ cursor: pointer }
    """
  expected = """
    Compared in 4 states that both files allow
      primary changed in 1 state: cursor
      ghost changed in 1 state: cursor

    primary
      cursor: progress before, wait now
        when loading and toolbar
        see it with: loading toolbar (line 4 against line 3)

    ghost
      cursor: progress before, wait now
        when loading and toolbar
        see it with: loading toolbar (line 4 against line 3)
    """
  expect_comparison(before, after, changed(expected))
}

test "compare pairs renamed styles, and lists those without a partner" with scenarios {
  before = """
    styles primary, cta, ghost
    conditions hovered, disabled
    primary, cta \{ background: blue }
    primary when hovered \{ background: navy }
    all when disabled \{ background: gray }
    cta when hovered \{ background: navy }
    """
  after = """
    styles link, primary, cta
    conditions hovered, disabled
    primary \{ background: blue }
    primary when hovered \{ background: navy }
    all when disabled \{ background: gray }
    """
  expected = """
    Compared in 4 states that both files allow
      primary is unchanged
      cta as primary changed in 1 state: background
      ghost was removed
      link was added
      cta was added

    cta as primary
      background: navy before, gray now
        when hovered and disabled
        see it with: hovered disabled (line 6 against line 5)
    """
  expect_comparison(before, after, changed(expected), "cta=primary primary=primary")
}

test "compare matches conditions and properties by name" with scenarios {
  before = """
    styles primary
    conditions small, wide
    primary \{ color: white; weight: 600 }
    primary when wide \{ width: 100% }
    """
  after = """
    styles primary
    conditions dark, small
    primary when small and dark \{ outline: none }
    primary \{ weight: 700; color: white }
    primary when dark and not small \{ color: snow }
    primary when dark and small \{ color: ivory }
    """
  expected = """
    Compared in 8 states that both files allow
      primary changed in 8 states: color, weight, width, outline

    primary
      color: white before, snow now
        when not small and dark
        see it with: dark (line 3 against line 5)
      color: white before, ivory now
        when small and dark
        see it with: small dark (line 3 against line 6)
      weight: 600 before, 700 now
        in every state
        see it with: all conditions off (line 3 against line 4)
      width: 100% before, (unset) now
        when wide
        see it with: wide (line 4 against no rule)
      outline: (unset) before, none now
        when small and dark
        see it with: small dark (no rule against line 3)
    """
  expect_comparison(before, after, changed(expected))
}

test "compare reports a shorthand and its part that changed places" with scenarios {
  before = """
    styles primary
    conditions icon, small
    primary \{ padding: 8px; color: white }
    primary when icon \{ padding-left: 32px }
    primary when small \{ padding: 4px }
    """
  after = """
    styles primary
    conditions icon, small
    primary \{ padding: 8px; color: white }
    primary when small \{ padding: 4px }
    primary when icon \{ padding-left: 32px }
    primary when small and not icon \{ color: snow }
    """
  expected = """
    Compared in 4 states that both files allow
      primary changed in 2 states: padding, color, padding-left

    primary
      color: white before, snow now
        when not icon and small
        see it with: small (line 3 against line 6)
      padding-left now outranks padding
        when icon and small
        see it with: icon small (line 5 over line 4)
    """
  expect_comparison(before, after, changed(expected))
}

test "a change of rank is a change, though every value is the same" with scenarios {
  before = "styles a conditions x\na \{ p: 1; p-x: 2 }\na when x \{ p: 1 }"
  after = "styles a conditions x\na \{ p-x: 2; p: 1 }\na when x \{ p-x: 2 }"
  expected = """
    Compared in 2 states that both files allow
      a changed in 2 states: p, p-x

    a
      p now outranks p-x
        when not x
        see it with: all conditions off (line 2 over line 2)
      p-x now outranks p
        when x
        see it with: x (line 3 over line 2)
    """
  expect_comparison(before, after, changed(expected))
}

test "compare doesn't report two parts of one shorthand that changed places" with scenarios {
  before = """
    styles primary
    conditions focused, error
    primary \{ border: 1px solid gray }
    primary when focused \{ border-top: 2px solid blue }
    primary when error \{ border-color: red }
    """
  after = """
    styles primary
    conditions focused, error
    primary \{ border: 1px solid gray }
    primary when error \{ border-color: red }
    primary when focused \{ border-top: 2px solid blue }
    """
  expected = """
    Compared in 4 states that both files allow
      primary is unchanged
    """
  expect_comparison(before, after, printed(expected))
}

test "compare lists the states that only one file allows" with scenarios {
  before = """
    styles primary
    conditions hovered, pressed, disabled, touch
    never pressed and disabled
    primary \{ color: white }
    primary when hovered and touch \{ color: red }
    """
  after = """
    styles primary
    conditions hovered, pressed, disabled, touch
    never hovered and touch
    primary \{ color: white }
    primary when pressed and disabled \{ color: gray }
    """
  expected = """
    Compared in 9 states that both files allow
      primary is unchanged

    Allowed states
      3 states only in the old file
        when hovered and touch
        see it with: hovered touch
      3 states only in the new file
        when pressed and disabled
        see it with: pressed disabled
    """
  expect_comparison(before, after, changed(expected))
}

test "files that allow no state in common differ only in that" with scenarios {
  before = "styles a conditions x never x\na \{ p: 1; p-x: 1 }"
  after = "styles a conditions x never not x\na \{ p-x: 2; p: 2 }"
  expected = """
    Compared in 0 states that both files allow
      a is unchanged

    Allowed states
      1 state only in the old file
        when not x
        see it with: all conditions off
      1 state only in the new file
        when x
        see it with: x
    """
  expect_comparison(before, after, changed(expected))
}

test "a style that's only removed, or only added, is a change" with scenarios {
  heading = "Compared in 1 state that both files allow\n  a is unchanged"
  (before, after, line) =
    each(("styles a, b", "styles a", "b was removed"), ("styles a", "styles b, a", "b was added"))

  expect_comparison(before, after, changed("{heading}\n  {line}"))
}

test "compare refuses a bad rename, and names it" with scenarios {
  (renames, message) = each(
    ("cta", "`cta` isn't a rename, such as cta=primary"),
    ("cta=", "`cta=` isn't a rename, such as cta=primary"),
    ("=primary", "`=primary` isn't a rename, such as cta=primary"),
    ("cta=main=primary", "`cta=main=primary` isn't a rename, such as cta=primary"),
    ("cta=main", "cta=main: the new file has no style main"),
    ("primary=primary", "primary=primary: the old file has no style primary"),
    ("cta=primary cta=primary", "cta=primary: cta is already renamed"),
  )

  expect_comparison("styles cta, main", "styles primary", refused(2, message), renames)
}

test "compare refuses more than 24 conditions between the files" with scenarios {
  names = List.filled_by(25, c => "c{c}")
  expect_comparison(
    "styles a\nconditions {names[..13].join(", ")}",
    "styles a\nconditions {names[12..].join(", ")}",
    refused(2, "the files can have at most 24 conditions between them"),
  )
}

test "compare names the file that it can't read" with scenarios {
  with_tool(() => {
    write_file("bad", "styles a\nb")
    expect run_command("compare bad in") == refused(1, "bad:2:1: there's no style b")
    expect run_command("compare in bad") == refused(1, "bad:2:1: there's no style b")
    expect run_command("compare in x") == refused(2, "\"x\": no such file or folder")
    expect run_command("compare - -", input: sample) == refused(2, "only one of the files can be -")
    expect run_command("compare in").exit_code == 2
  })
}
