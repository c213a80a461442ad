import server/scenarios { CommandResult, run_command, write_file }
import ./main { refusal, with_tool }

pub fn sheet(text: Str) -> Worksheet { parse(text, vocabulary.standard()) }

fn complaints(text: Str) -> List<Text> {
  _ = sheet(text) catch e {
    return e.list.map(problem => "{problem.line}: {problem.message}")
  }

  []
}

test "later lines use the results of earlier ones" {
  parsed = sheet("# a field\nsäde = V  # feet: five\n\nd = säde * II\r\nd * d\nauthor: C")
  expect parsed.rows.map(row => "{row.number}: {row.kept}") == ["1: 10", "2: 100"]
  expect parsed.items.last() == :figure(0)
  expect parsed.figures.map(figure => (figure.text, figure.value, figure.answer))
    == [("C", Fraction.of(100), Operand.of_step(1))]
}

test "figures are numbered in order, and all but a calculation's first are variants" {
  figures =
    sheet("a = I\nnote: n\nauthor: I\nnote: n\nauthor: II\nb = I\na  *II # c\nauthor: V").figures
  expect figures.map(figure => (figure.number, figure.subject, figure.is_variant))
    == [(1, "a", false), (2, "a", true), (3, "a  *II", false)]
}

test "a title and notes are free text" {
  parsed = sheet("Title: Pipes: no. #5\nnote: digitos III = about three fingers")
  expect parsed.title == "Pipes: no. #5"
  expect parsed.items == [:note("digitos III = about three fingers")]
}

test "every unknown word on every line is reported, once" {
  expect complaints(
    "a = digitos III et semis\nb = a * xii\nauthor: IIX\nround to: pes, uncia, gradus"
  )
    == [
      "1: unknown word \"digitos\"",
      "1: unknown word \"et\"",
      "2: unknown word \"xii\" (numerals are written in capitals)",
      "3: unknown word \"IIX\" (it isn't a well-formed numeral)",
      "4: unknown word \"pes\"",
      "4: unknown word \"gradus\"",
    ]
  expect complaints("a = a + b\nb = I") == ["1: unknown word \"a\"", "1: unknown word \"b\""]
  expect complaints("I\nauctor: I")
    == ["2: unknown label \"auctor:\" (expected title:, note:, author: or round to:)"]
}

test "an unknown word is reported wherever it's put" {
  lines: List<Text> = [
    "round to : uncia , II milia",
    "",
    "side = ( I semis + II unciae ) * III",
    "side / VII",
    "author : III milia X scripula II",
  ]
  expect complaints(lines.join("\n")).is_empty()
  for index, line in lines {
    words = line.words().map(word => "{word}")
    for at in 0..=words.size {
      var spoiled = copy lines
      spoiled[index] = "{words[..at].join(" ")} pes {words[at..].join(" ")}"
      expect complaints(spoiled.join("\n"))
        .any(complaint => complaint.starts_with("{index + 1}: ") and complaint.contains("pes"))
    }
  }
}

test "unknown words are reported, and no handout is printed" with scenarios {
  with_tool(() => {
    write_file("sheet", "I + I\npedes II\nauthor: II fere\n")
    expect run_command("handout sheet") == CommandResult {
      exit_code: 1,
      stderr: "uncia: sheet:2: unknown word \"pedes\"\nuncia: sheet:3: unknown word \"fere\"\n",
    }

    expect run_command("calc 'I # II' --author fere --round-to pes") == CommandResult {
      exit_code: 1,
      stderr: "uncia: unknown word \"#\"\nuncia: unknown word \"fere\"\nuncia: unknown word \"pes\"\n",
    }
  })
}

test "a name can't hide another meaning" {
  expect complaints("C = I\nUncia = I\na = I\na = II\nmy share = pes") == [
    "1: \"C\" is kept for numerals",
    "2: \"Uncia\" is in the vocabulary",
    "4: \"a\" already names a result",
    "5: unknown word \"pes\"",
    "5: \"my share\" must be a letter followed by letters, digits or _",
  ]
}

// These come from the program's own list, so that a new label is tested too.
fn labels() -> List<Text> {
  message = complaints("auctor: I")[0]
  listed = message.cut_text("expected ").1 else panic("the message lists the labels")
  listed.trim_suffix(":)").replace(": or ", ":, ").split_text(":, ").map(label => "{label}")
}

test "a label that's given = for its colon is refused, in any mixture of cases" (
  capitals: [Bool; 16],
) {
  for label in labels() {
    var typed = ""
    for at in 0..label.size {
      letter = label[at..at + 1]
      typed.add(if capitals[at] { letter.upper_ascii() } else { letter })
    }

    reason = if label.contains(" ") {
      "must be a letter followed by letters, digits or _"
    } else {
      "can't name a result (did you mean \"{label}:\"?)"
    }

    expect complaints("I\n{typed}: I") == []
    expect complaints("I\n{typed} = I") == ["2: \"{typed}\" {reason}"]
  }
}

test "a figure doesn't make a refused name known" {
  expect complaints("note = I\nauthor: II\nnote * II")
    == ["1: \"note\" can't name a result (did you mean \"note:\"?)", "3: unknown word \"note\""]
}

test "a name may contain a label" {
  expect complaints("authors = I\nsubtitle = authors\nNote_1 = subtitle") == []
}

test "author = I is refused, along with the other lines' mistakes" with scenarios {
  with_tool(() => {
    write_file("sheet", "X / VII\nauthor = I\n")
    expect run_command("handout sheet")
      == refusal(`sheet:2: "author" can't name a result (did you mean "author:"?)`)

    write_file("sheet", "3/7 scripulum\nNote = I\nIV milia III unciae\npes\nI\n")
    ended = run_command("handout sheet")
    expect ended.exit_code == 1 and ended.stdout == ""
    expect ended.stderr.lines().map(line => line.words().list()[1..3].join(" "))
      == [`sheet:1: "3/7`, `sheet:2: "Note"`, `sheet:3: "IV`, "sheet:4: unknown"]
  })
}

test "misplaced lines are reported" {
  expect complaints("author: I\ntitle: a\ntitle: b\nround to: nihil\nround to: I") == [
    "1: an author's figure needs a calculation above it",
    "3: a worksheet has only one title",
    "4: a unit can't be zero",
    "5: a worksheet has only one \"round to:\"",
  ]
}

test "a division by zero is reported on its line" {
  expect complaints("a = I + I - II\n\nI / a") == ["3: this divides by zero"]
  expect complaints("a = pes\nI / a") == ["1: unknown word \"pes\""]
}

test "a comment or a note doesn't hide the next line, however its own ends" {
  line_break = each(problems.line_endings)
  expect complaints("{each("I + I  # a sum", "note: a sum")}{line_break}pes")
    == ["2: unknown word \"pes\""]
}
