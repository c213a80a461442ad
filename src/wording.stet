// Which of a vocabulary's parts values are written in.
import unicode
import ./problems { Mistake }
import ./tokens { Token, UnknownWords, describe_unknown }
import ./vocabulary { Part, Vocabulary }

// `parts` keeps the vocabulary's order, from the largest to the smallest.
pub type Wording { pub readonly vocabulary: read Vocabulary, pub readonly parts: List<Part> }
  where parts.size > 0
  claim every part in @parts { @vocabulary.parts.has(part) }

pub fn Wording.smallest(self) -> read Part { @parts[@parts.size - 1] }

pub fn of_all(vocabulary: Vocabulary) -> Wording {
  claim result.parts == vocabulary.parts

  Wording { vocabulary, parts: vocabulary.parts }
}

// At least one of the sizes has to be a part's.
pub fn of_sizes(sizes: [Int], vocabulary: Vocabulary) -> Wording {
  Wording { vocabulary, parts: vocabulary.parts.filter(part => sizes.has(part.size)) }
}

// Every mistake in a list of parts.
pub data FaultyList { messages: List<Text> }

// The size of the part that one entry of a list names.
fn size_named(entry: Str, vocabulary: Vocabulary) -> Int {
  claim succeeds == (tokens.of(entry, vocabulary) returns [Token { kind: :part(_), .. }])

  match tokens.of(entry, vocabulary) {
    [Token { kind: :part(meaning), .. }] => meaning.size
    [] => fail Mistake { message: "--write-in has an empty entry" }
    else => fail Mistake {
      message: "\"{unicode.trim(entry)}\" in --write-in isn't a single fraction word",
    }
  }
}

// Reads fraction words with commas between them.
pub fn parse(list: Str, vocabulary: Vocabulary) -> Wording {
  spec entries = list.split(',').list()

  // A list is accepted just if each entry is one fraction word, so none is passed over.
  claim succeeds == every entry in entries { size_named(entry, vocabulary) succeeds }

  // The parts that are chosen are just those that it names.
  claim if succeeds {
    every part in vocabulary.parts {
      result.parts.has(part) == any entry in entries {
        size_named(entry, vocabulary) returns size and size == part.size
      }
    }
  }

  var sizes = List<Int>(), messages = List<Text>()
  for done, entry in list.split(',').list() {
    invariant messages.is_empty()
      == every earlier in entries[..done] { size_named(earlier, vocabulary) succeeds }
    invariant if messages.is_empty() {
      sizes.size == done and every at in 0..done {
        size_named(entries[at], vocabulary) returns size and size == sizes[at]
      }
    }

    sizes.push(size_named(entry, vocabulary)) catch e {
      match e {
        UnknownWords(unknown) => messages.append(unknown.words.map(word => describe_unknown(word)))
        Mistake(mistake) => messages.push(mistake.message)
      }
    }
  }

  if not messages.is_empty() { fail FaultyList { messages } }
  of_sizes(sizes, vocabulary)
}
