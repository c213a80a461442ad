// Which of a vocabulary's parts values are written in.
import unicode
import ./problems { Mistake }
import ./tokens { Token, UnknownWords }
import ./vocabulary { Part, Vocabulary }
import ./worksheet { describe_unknown }

// `parts` keeps the vocabulary's order, from the largest to the smallest.
pub type Wording { pub readonly vocabulary: read Vocabulary, pub readonly parts: List<Part> }
  where parts.size > 0
  claim every part in @parts { @vocabulary.parts.has(part) }

pub fn Wording.smallest(self) -> read Part { @parts[@parts.size - 1] }

pub fn of_all(vocabulary: Vocabulary) -> Wording {
  claim result.parts == vocabulary.parts

  Wording { vocabulary, parts: vocabulary.parts }
}

// At least one of the sizes has to be a part's.
pub fn of_sizes(sizes: [Int], vocabulary: Vocabulary) -> Wording {
  Wording { vocabulary, parts: vocabulary.parts.filter(part => sizes.has(part.size)) }
}

// Every mistake in a list of parts.
pub data FaultyList { messages: List<Text> }

// The size of the part that one entry of a list names.
fn size_named(entry: Str, vocabulary: Vocabulary) -> Int {
  match tokens.identify(tokens.split(entry), vocabulary, Map()) {
    [Token { kind: :part(meaning), .. }] => meaning.size
    [] => fail Mistake { message: "--write-in has an empty entry" }
    else => fail Mistake {
      message: "\"{unicode.trim(entry)}\" in --write-in isn't a single fraction word",
    }
  }
}

// Reads fraction words with commas between them.
pub fn parse(list: Str, vocabulary: Vocabulary) -> Wording {
  var sizes = List<Int>(), messages = List<Text>()
  for entry in list.split(',').list() {
    sizes.push(size_named(entry, vocabulary)) catch e {
      match e {
        UnknownWords(unknown) => messages.append(unknown.words.map(word => describe_unknown(word)))
        Mistake(mistake) => messages.push(mistake.message)
      }
    }
  }

  if not messages.is_empty() { fail FaultyList { messages } }
  of_sizes(sizes, vocabulary)
}
