// backward SCRIPT FUNCTION INPUT [--set NAME=VALUE]... [-o FILE]
//
// Writes the reverse of a Python function for one of its inputs, and lists the targets that no
// value of that input can reach.
import cli
import io
import system
import unicode
import ./branches { Refusal }
import ./derive { BadRequest, Request }
import ./syntax { Assignment, InvalidPython, Syntax }
import ./writer

// No other function can get around the claims on `run`.
claim never uses files except [run]

type Setting = Text where it.has('='), "needs a name and a value, as in load=500"

// Writes a Python function that finds each INPUT for which FUNCTION gives a target.
data Options {
  script: cli.File,
  function: Text,
  unknown: Text,
  settings: List<Setting>,  // fix another input, as in load=500, or at text, as in zone='"1"'
  out: cli.File?,           // where to write it, in place of standard output
}

Options is cli.Cli {
  script as "SCRIPT",
  function as "FUNCTION",
  unknown as "INPUT",
  settings as "--set NAME=VALUE",
  out as "-o --out FILE"
}

// Python reads names in this form, so that a micro sign and a Greek mu are the same letter.
fn read_name(name: Str) -> Text { unicode.nfkc(name) }

fn read_setting(setting: Setting) -> Assignment {
  (name, some(value)) = setting.cut('=') else panic("a Setting has an equals sign")
  Assignment { name: read_name(name), value: Syntax.parse_value(value) }
}

fn run(options: Options) {
  // Nothing is written for a function that was refused, or over the script.
  claim before io.save_or_print(_, _) { derive.derive returned _ }
  claim before io.read(source, _) { source == options.script.path() }
  claim before io.save_or_print(out, _) { out == options.out?.path() }
  claim before io.save_or_print(out, _) {
    if out is some(written) {
      any io.is_same_file(first, second) returned is_same {
        first == options.script.path() and second == written and not is_same
      }
    }
  }

  claim never uses files except [files.read, io.save_or_print]

  source = io.read(options.script.path())
  if options.out is some(out) and io.is_same_file(options.script.path(), out.path()) {
    fail BadRequest { message: "--out would overwrite the script" }
  }

  var script = Syntax.parse(source)
  settings = options.settings.map(setting => read_setting(setting))
  for setting in settings {
    if setting.value.form is :literal(:text(text)) {
      script.readings[text] = Syntax.read_numbers(text)
    }
  }

  reversal = derive.derive(script, Request {
    function: read_name(options.function),
    unknown: read_name(options.unknown),
    settings,
  })

  module = writer.write_module(reversal)
  io.save_or_print(options.out?.path(), add => add(module))
  io.print_error(writer.reach_report(reversal))
}

// Prints the message on standard error, with any control characters escaped, and returns the code.
fn report(exit_code: u8, message: Str) -> u8 {
  io.report(exit_code, "backward: {system.unquoted_line(message)}")
}

fn main() -> u8 {
  options = cli.read<Options>("backward") catch e { return cli.report(e) }
  script = options.script.text()
  run(options) catch failure {
    return match failure {
      Refusal(e) =>
        report(1, "{script}:{e.site.line}: can't reverse `{e.site.excerpt}`: {e.reason}")
      InvalidPython(e) => report(2, "{script} isn't valid Python: {e.message}")
      BadRequest(e) => report(2, e.message)
      io.Error(e) => report(2, "{e.unquoted()}")
    }
  }

  0
}
