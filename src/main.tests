// These tests run the real main on a simulated machine.
import server/scenarios { CommandResult, run_command, write_file }

pub fn with_tool(scene: fn()) { scenarios.run(main, autostart: false, scene) }

// Runs one command on a new machine that has these files, each with its name and its text.
pub fn run_once(arguments: Str, files: [(Str, Str)] = [], input: Str = "") -> CommandResult {
  var ended = CommandResult {}
  with_tool(() => {
    for (name, text) in files { write_file(name, text) }
    ended = run_command(arguments, input)
  })

  ended
}

// How a command ends that prints just these lines.
pub fn printout(lines: Str) -> CommandResult { CommandResult { stdout: "{lines}\n" } }

// How a command ends that reports just this mistake.
pub fn refusal(message: Str) -> CommandResult {
  CommandResult { exit_code: 1, stderr: "uncia: {message}\n" }
}

test "a formula may come from the command line, a file or standard input" with scenarios {
  expected = CommandResult {
    stdout: "bes - 1\n  Given     bes = 2/3\n  Step 1    2/3 − 1 = -1/3\n  Exactly   minus (triens)\n",
  }

  with_tool(() => {
    write_file("sheet", "bes - 1\n")
    expect run_command("calc 'bes - 1'") == expected
    expect run_command("handout sheet") == expected
    expect run_command("handout -", input: "\u{feff}bes - 1") == expected
  })
}

test "a file that can't be read exits with 2" with scenarios {
  with_tool(() => {
    write_file("latin1", [0x73, 0xe4])
    expect run_command("handout latin1")
      == CommandResult { exit_code: 2, stderr: "uncia: latin1 isn't UTF-8 text\n" }
    expect run_command(each("handout gone", "--vocabulary gone calc I"))
      == CommandResult { exit_code: 2, stderr: "uncia: \"gone\": no such file or folder\n" }
    expect run_command("").exit_code == 2
  })
}

test "the options of calc reach the verdict, and no verdict is a failure" with scenarios {
  with_tool(() => {
    for (options, verdict) in [
      ("", "Explained by 1 rounding"),
      ("--round-to scripulum,I", "Not explained"),
      ("--effort 1", "Undecided"),
    ] {
      ended = run_command("calc 'X / VII * VII / II' --author 'IV deunx semuncia' {options}")
      expect ended.exit_code == 0 and ended.stdout.contains("Verdict   {verdict}")
    }
  })
}

test "an option of calc that's given again doesn't hide the earlier one" with scenarios {
  with_tool(() => {
    expect run_command("calc 'X / VII' --author pes --author I")
      == CommandResult { exit_code: 1, stderr: "uncia: unknown word \"pes\"\n" }
    expect run_command("calc 'X / VII' --author II --author I").stdout.count("Verdict") == 2
    expect run_command("calc 'X / VII' --author I --round-to I --round-to uncia").stdout
      .contains("Explained by 1 rounding")
  })
}

type Word = uncia | semis | pes  // The last is unknown.
type CalcOption = author(Word) | round_to(Word)
type CalcOptions = List<CalcOption> where it.size <= 4

// What was reported, in any order, without the first `skipped` words of each line.
fn messages(ended: CommandResult, skipped: Int) -> List<Text> {
  ended.stderr.lines().map(line => line.words().list()[skipped..].join(" ")).sorted()
}

test "calc does what a worksheet with the same words does" (options: CalcOptions) with scenarios {
  var command = "calc III/VII", lines = "III/VII\n", units = List<Text>()
  for option in options {
    match option {
      :author(word) => {
        command.add(" --author {word.name}")
        lines.add("author: {word.name}\n")
      }
      :round_to(word) => {
        command.add(" --round-to {word.name}")
        units.push(word.name)
      }
    }
  }

  if not units.is_empty() { lines.add("round to: {units.join(", ")}\n") }
  with_tool(() => {
    calc = run_command(command)
    sheet = run_command("handout -", input: lines)
    expect calc.exit_code == sheet.exit_code and calc.stdout == sheet.stdout
    expect messages(calc, 1) == messages(sheet, 2)  // A worksheet's also name their line.
  })
}

pub const pipes: [u8] = embed "../examples/pipes.txt"
const field: [u8] = embed "../examples/field.txt"
const columella_words: [u8] = embed "../examples/columella.words"
const inheritance: [u8] = embed "../examples/inheritance.txt"

// Each verdict in the handout of a worksheet. It has to be called inside `with_tool`.
pub fn verdicts(options: Str, sheet: [u8]) -> List<Text> {
  output = run_command("handout - {options}", input: sheet).stdout
  output.lines().filter_map(line => line.strip_prefix("  Verdict   ")).map(text => "{text}")
}

test "the example worksheets reach their verdicts" with scenarios {
  exact = "Exact: nothing was dropped."
  explained = "Explained by 1 rounding:"
  with_tool(() => {
    write_file("words", columella_words)
    expect verdicts("", pipes) == [explained, explained, explained]
    expect verdicts("--vocabulary words", field) == [exact, exact]
    expect verdicts("", inheritance)
      == [exact, explained, "Not explained: no mixture of these roundings gives the figure."]
  })
}

test "only handout takes --follow" with scenarios {
  with_tool(() => {
    write_file("sheet", "a = I\nauthor: II\na\nauthor: II\n")
    expect run_command(each("handout sheet --follow", "handout --follow sheet")).stdout
      .contains("Carried")
    expect not run_command("handout sheet").stdout.contains("Carried")
    for command in ["calc I --follow", "--follow calc I", "vocabulary --follow"] {
      ended = run_command(command)
      expect ended.exit_code == 2 and ended.stdout == "" and ended.stderr.contains("--follow")
    }
  })
}

const readme: [u8] = embed "../README.md"

test "README.md's first example runs as it's shown" with scenarios {
  (_, some(example)) = readme.utf8_lossy().cut_text("    tmp/main ") else panic("it has one")
  [command, _, working, figure, ..] = example.split_text("\n\n") else panic("it has its output")
  shown = "{working}\n\n{figure}".lines().map(line => "{line.trim_prefix("    ")}")
  expect run_once(command) == printout(shown.join("\n"))
}
