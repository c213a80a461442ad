// The command line of uncia. Only this module reads files or prints.
import cli
import io
import system
import ./entry { Entry }
import ./handout
import ./problems { Problems }
import ./vocabulary { Vocabulary }
import ./wording { Wording }
import ./worksheet

// Works through calculations in Roman numerals and named twelfths.
data Options {
  vocabulary: cli.File?,       // use these fraction words in place of the built-in ones
  effort: Effort = 5_000_000,  // how many operations to spend on explaining each figure
  command: Command,
}

type Effort = Int where it >= 1

type Command =
  | handout(worksheet: cli.FileOrDash, Handout)  // print the working of a worksheet file
  | calc(formula: Text, Calc)  // print the working of one formula
  | vocabulary  // print the vocabulary, ready to be saved and edited

data Handout {
  follow: Bool,          // also work on from the author's own figures, and end with a summary
  write_in: List<Text>,  // the parts to write results in, with commas between them
}

// These are lists, since an optional would keep only the last use of its option.
data Calc {
  author: List<Text>,    // the author's figure for the result
  round_to: List<Text>,  // the units that the author may have rounded to, with commas between them
  write_in: List<Text>,  // the parts to write results in, with commas between them
}

Options is cli.Cli { vocabulary as "--vocabulary FILE", command as "COMMAND" }
Handout is cli.Cli { write_in as "--write-in PARTS" }

Calc is cli.Cli {
  author as "--author FIGURE", round_to as "--round-to UNITS", write_in as "--write-in PARTS"
}

type Failure = mistakes(List<Text>) | unreadable(Text)

// `file` is none if the mistakes are on the command line.
fn messages_for(file: Text?, found: Problems) -> List<Text> {
  found.list.map(problem => {
    place = if file is some(name) { "{name}:{problem.line}: " } else { "" }
    "{place}{problem.message}"
  })
}

fn read_text(path: Path?, name: Str) -> Text {
  bytes = io.reader_or_stdin(path).read_all() catch e { fail Failure.unreadable("{e}") }
  bytes.into_text() else fail Failure.unreadable("{name} isn't UTF-8 text")
}

fn calc_entries(formula: Str, calc: Calc) -> List<Entry> {
  var entries: List<Entry> = [:formula(none, formula)]
  for figure in calc.author { entries.push(:figure(figure)) }
  if not calc.round_to.is_empty() { entries.push(:units(calc.round_to.join(","))) }
  entries
}

// Returns the vocabulary's text, and what it says.
fn load_vocabulary(file: cli.File?) -> (Text, Vocabulary) {
  named = file else return (vocabulary.standard_text(), vocabulary.standard())
  text = read_text(named.path(), named.text())
  parsed = vocabulary.parse(text) catch e { fail Failure.mistakes(messages_for(named.text(), e)) }
  (text, parsed)
}

// Returns none if the list has mistakes, which are added to `mistakes`.
fn choose_wording(command: Command, words: Vocabulary, edit mistakes: List<Text>) -> Wording? {
  lists = match command {
    :handout(_, chosen) => chosen.write_in[..]
    :calc(_, calc) => calc.write_in[..]
    :vocabulary => []
  }

  if lists.is_empty() { return wording.of_all(words) }
  wording.parse(lists.join(","), words) catch e {
    mistakes.extend(e.messages)
    return none
  }
}

// Returns all that's to be printed, so that a mistake can't leave half a handout.
fn run(options: Options) -> Text {
  (vocabulary_text, words) = load_vocabulary(options.vocabulary)

  // The worksheet is read even if the list is faulty, so that no unknown word goes unreported.
  var mistakes = List<Text>()
  listed = choose_wording(options.command, words, edit mistakes)
  sheet = match options.command {
    :vocabulary => return vocabulary_text
    :calc(formula, calc) => worksheet.from_entries(calc_entries(formula, calc), words) catch e {
      fail Failure.mistakes(mistakes + messages_for(none, e))
    }
    :handout(file, _) => {
      text = read_text(file.path(), file.text())
      worksheet.parse(text, words) catch e {
        fail Failure.mistakes(mistakes + messages_for(file.text(), e))
      }
    }
  }

  write_in = listed else fail Failure.mistakes(mistakes)
  should_follow = options.command is :handout(_, chosen) and chosen.follow
  handout.write(sheet, write_in, options.effort, should_follow)
}

fn report(exit_code: u8, message: Str) -> u8 {
  io.report(exit_code, "uncia: {system.unquoted_line(message)}")
}

fn report_mistakes(messages: [Text]) -> u8 {
  for message in messages { _ = report(1, message) }
  1
}

fn main() -> u8 {
  options = cli.read<Options>("uncia") catch e { return cli.report(e) }
  output = run(options) catch failure {
    return match failure {
      :mistakes(messages) => report_mistakes(messages)
      :unreadable(message) => report(2, message)
    }
  }

  io.with_stdout(print => print(output)) catch e {
    return report(3, "the output is incomplete: {e}")
  }

  0
}
