fn kinds(line: Str) -> List<Kind> {
  var names = Map<Text, Operand>()
  names["säde"] = Operand.of_step(0)
  of(line, lexicon.standard(), names).map(token => token.kind)
}

test "signs need no spaces around them" {
  expect split("(I semis+II)×d/7") == ["(", "I", "semis", "+", "II", ")", "×", "d", "/", "7"]
  expect split("\tI\u{a0}semis ") == ["I", "semis"]
}

test "splitting loses nothing but spaces" (line: Text) {
  expect split(line).join("").char_list()
    == unicode.nfc(line).char_list().filter(character => not character.is_space())
}

test "each kind of word is recognized" {
  expect kinds("XII 12 nihil milia unciae sa\u{308}de − ( )") == [
    :number(Integer.from_int(12)),
    :number(Integer.from_int(12)),
    :number(Integer.from_int(0)),
    :thousands,
    :part(Meaning { size: 24, is_plural: true }),
    :name,
    :operator(:minus),
    :open,
    :close,
  ]
}

test "every unknown word is reported, and so is stray punctuation" {
  expect kinds("digitos III et IIX deunx, 1.5 xii ?") fails UnknownWords {
    words: ["digitos", "et", "IIX", "deunx,", "1.5", "xii", "?"],
  }
}
