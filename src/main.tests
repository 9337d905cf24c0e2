// These tests run the real main on a simulated machine. The scripts in test/ run what it writes.
import server/scenarios { CommandResult, read_file, run_command }

const script = """
  def hours(battery):
      return min(battery / 500, 72)

  def area(side):
      return side * side

  def cost(units, price):
      return units * price

  def price(kwh, member=False):
      return kwh * 0.8 if member else kwh

  """

fn with_tool(scene: fn()) {
  scenarios.run(main, autostart: false, files: [("s.py", script), ("bad.py", "def f(:")], scene)
}

fn failure(exit_code: u8, message: Str) -> CommandResult {
  CommandResult { exit_code, stderr: "backward: {message}\n" }
}

test "a cap becomes a condition on the target" with scenarios {
  expected = """
        answers = []
        # line 2: return min(battery / 500, 72)
        if target < 72:
            answers.append(500 * target)
        # line 2: return min(battery / 500, 72)
        if target == 72:
            answers += [Range(at_least=36000)]
        return _tidy(answers)
    """

  with_tool(() => {
    printed = run_command("s.py hours battery")
    expect printed.exit_code == 0 and printed.stdout.contains(expected)
    expect printed.stderr == "No value of battery gives:\n  target > 72\n"
    expect run_command("s.py hours battery -o out.py").stdout == ""
    expect read_file("out.py") == printed.stdout
  })
}

test "a refusal names the step, and writes nothing" with scenarios {
  with_tool(() => {
    expect run_command("s.py area side -o out.py")
      == failure(1, "s.py:5: can't reverse `side * side`: both factors depend on side")
    expect read_file("out.py") is none
  })
}

test "the script isn't overwritten" with scenarios {
  with_tool(() => {
    expect run_command("s.py hours battery -o ./s.py")
      == failure(2, "--out would overwrite the script")
    expect read_file("s.py") == script
  })
}

test "a mistake in the command is explained" with scenarios {
  with_tool(() => {
    expect run_command("x.py f x") == failure(2, "x.py: no such file or folder")
    expect run_command("bad.py f x")
      == failure(2, "bad.py isn't valid Python: line 1: invalid syntax")
    expect run_command("s.py f x")
      == failure(2, "the script has no function named f (it has hours, area, cost, price)")
    expect run_command("s.py hours x") == failure(2, "hours has no input named x (it has battery)")
    expect run_command("s.py hours").exit_code == 2
  })
}

test "a mistake in --set is explained" with scenarios {
  with_tool(() => {
    set = "s.py cost units --set"
    expect run_command("{set} tax=1")
      == failure(2, "cost has no input named tax (it has units, price)")
    expect run_command("{set} units=1")
      == failure(2, "units is the input to solve for, so it can't be set")
    expect run_command("{set} price=1 --set price=2") == failure(2, "price is set twice")
    expect run_command("{set} price=5O")
      == failure(1, "s.py:8: can't reverse `units * price`: it uses text or None as a number")
    expect run_command("{set} price=1e100000")
      == failure(2, "price can't be set to 1e100000: its exponent is too large")
    expect run_command("{set} price").stderr.contains("needs a name and a value")
  })
}

test "false in --set is a mistake, and isn't taken for text" with scenarios {
  with_tool(() => {
    expect run_command("s.py price kwh --set member=false -o out.py")
      == failure(2, `member can't be set to false: write False, or '"false"' if it's text`)
    expect read_file("out.py") is none
  })
}
