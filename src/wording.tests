fn listed(list: Str) -> List<Text> {
  parse(list, vocabulary.standard()).parts.map(part => part.singular)
}

fn complaints(list: Str) -> List<Text> {
  _ = listed(list) catch e { return e.messages }
  []
}

test "any of a part's words lists it, in any order and with any spaces" {
  expect listed(each("semis,uncia", "unciis,S", " ūnciam\t,\u{a0}SEMISSES ")) == ["semis", "uncia"]
}

test "a part that's listed twice counts once" { expect listed("uncia,unciae,uncia") == ["uncia"] }

test "an entry has to be a single fraction word" {
  entry = each("XII", "12", "nihil", "milia", "semis uncia", "unciae III", "1/12", "(uncia)", "+")
  expect complaints("bes, {entry} ") == ["\"{entry}\" in --write-in isn't a single fraction word"]
}

test "an entry can't be empty" {
  expect complaints(each("", " ", "uncia,", ",uncia", "uncia, ,bes"))
    == ["--write-in has an empty entry"]
}

test "every unknown word in a list is reported, among its other mistakes" {
  expect complaints("pes semis digitus,,uncia,xii,IIX") == [
    "unknown word \"pes\"",
    "unknown word \"digitus\"",
    "--write-in has an empty entry",
    "unknown word \"xii\" (numerals are written in capitals)",
    "unknown word \"IIX\" (it isn't a well-formed numeral)",
  ]
}
