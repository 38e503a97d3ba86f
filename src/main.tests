// These tests run the real main on a simulated machine.
import server/scenarios { CommandResult, run_command }

const sample = """
  styles solid, copy, ghost
  conditions hovered, disabled, dark
  never hovered and dark
  solid, copy \{ color: blue }
  solid when hovered \{ color: navy }
  solid, copy when disabled \{ color: gray }
  copy when hovered \{ color: navy }
  solid when hovered and dark \{ color: white }
  copy \{ color: blue; border: none }
  """

fn with_tool(scene: fn()) {
  scenarios.run(main, autostart: false, files: [("in", sample)], scene)
}

fn printed(text: Str) -> CommandResult { CommandResult { stdout: "{text}\n" } }

fn refused(exit_code: u8, message: Str) -> CommandResult {
  CommandResult { exit_code, stderr: "untangle: {message}\n" }
}

test "show gives each style's values in a state" with scenarios {
  expected = """
    solid  color: gray     line 6
    copy   color: navy     line 7
           border: none    line 9
    ghost  nothing is set
    """
  with_tool(() => {
    expect run_command("show in hovered disabled") == printed(expected)
    expect run_command("show - disabled hovered", input: sample) == printed(expected)
  })
}

test "a bad sheet exits with 1, and a bad request with 2" with scenarios {
  with_tool(() => {
    expect run_command("show -", input: "styles a\nb") == refused(1, "-:2:1: there's no style b")
    expect run_command("show -", input: [0xff]) == refused(1, "- isn't UTF-8 text")
    expect run_command("show x") == refused(2, "\"x\": no such file or folder")
    expect run_command("show in tiny") == refused(2, "there's no condition tiny")
    expect run_command("show in hovered dark")
      == refused(2, "the sheet's constraints don't allow that state")
    expect run_command("").exit_code == 2
  })
}
