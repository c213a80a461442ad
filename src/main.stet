// The command line of uncia. Only this module reads files or prints.
import cli
import io
import system
import ./handout
import ./problems { Problems }
import ./vocabulary { Vocabulary }
import ./wording
import ./worksheet { Entry }

// Works through calculations in Roman numerals and named twelfths.
data Options {
  vocabulary: cli.File?,       // use these fraction words in place of the built-in ones
  effort: Effort = 5_000_000,  // how many operations to spend on explaining each figure
  command: Command,
}

type Effort = Int where it >= 1

type Command =
  | handout(worksheet: cli.FileOrDash, Handout)  // print the working of a worksheet file
  | calc(formula: Text, Calc)  // print the working of one formula
  | vocabulary  // print the vocabulary, ready to be saved and edited

data Handout {
  follow: Bool,  // also work on from the author's own figures, and end with a summary
}

// These are lists, since an optional would keep only the last use of its option.
data Calc {
  author: List<Text>,    // the author's figure for the result
  round_to: List<Text>,  // the units that the author may have rounded to, with commas between them
}

Options is cli.Cli { vocabulary as "--vocabulary FILE", command as "COMMAND" }
Calc is cli.Cli { author as "--author FIGURE", round_to as "--round-to UNITS" }

// `file` is none if the mistakes are on the command line.
type Failure = mistakes(file: Text?, Problems) | unreadable(Text)

fn read_text(path: Path?, name: Str) -> Text {
  bytes = io.reader_or_stdin(path).read_all() catch e { fail Failure.unreadable("{e}") }
  bytes.into_text() else fail Failure.unreadable("{name} isn't UTF-8 text")
}

fn calc_entries(formula: Str, calc: Calc) -> List<Entry> {
  var entries: List<Entry> = [:formula(none, formula)]
  for figure in calc.author { entries.push(:figure(figure)) }
  if not calc.round_to.is_empty() { entries.push(:units(calc.round_to.join(","))) }
  entries
}

// Returns the vocabulary's text, and what it says.
fn load_vocabulary(file: cli.File?) -> (Text, Vocabulary) {
  named = file else return (vocabulary.standard_text(), vocabulary.standard())
  text = read_text(named.path(), named.text())
  parsed = vocabulary.parse(text) catch e { fail Failure.mistakes(named.text(), e) }
  (text, parsed)
}

// Returns all that's to be printed, so that a mistake can't leave half a handout.
fn run(options: Options) -> Text {
  (vocabulary_text, words) = load_vocabulary(options.vocabulary)
  sheet = match options.command {
    :vocabulary => return vocabulary_text
    :calc(formula, calc) => worksheet.from_entries(calc_entries(formula, calc), words) catch e {
      fail Failure.mistakes(none, e)
    }
    :handout(file, _) => {
      text = read_text(file.path(), file.text())
      worksheet.parse(text, words) catch e { fail Failure.mistakes(file.text(), e) }
    }
  }

  should_follow = options.command is :handout(_, chosen) and chosen.follow
  handout.write(sheet, wording.of_all(words), options.effort, should_follow)
}

fn report(exit_code: u8, message: Str) -> u8 {
  io.report(exit_code, "uncia: {system.unquoted_line(message)}")
}

fn report_mistakes(file: Text?, found: Problems) -> u8 {
  for problem in found.list {
    place = if file is some(name) { "{name}:{problem.line}: " } else { "" }
    _ = report(1, "{place}{problem.message}")
  }

  1
}

fn main() -> u8 {
  options = cli.read<Options>("uncia") catch e { return cli.report(e) }
  output = run(options) catch failure {
    return match failure {
      :mistakes(file, found) => report_mistakes(file, found)
      :unreadable(message) => report(2, message)
    }
  }

  io.with_stdout(print => print(output)) catch e {
    return report(3, "the output is incomplete: {e}")
  }

  0
}
