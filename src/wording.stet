// Which of a vocabulary's parts values are written in.
import ./vocabulary { Part, Vocabulary }

// `parts` keeps the vocabulary's order, from the largest to the smallest.
pub type Wording { pub readonly vocabulary: read Vocabulary, pub readonly parts: List<Part> }
  where parts.size > 0
  claim every part in @parts { @vocabulary.parts.has(part) }

pub fn Wording.smallest(self) -> read Part { @parts[@parts.size - 1] }

pub fn of_all(vocabulary: Vocabulary) -> Wording {
  claim result.parts == vocabulary.parts

  Wording { vocabulary, parts: vocabulary.parts }
}

// At least one of the sizes has to be a part's.
pub fn of_sizes(sizes: [Int], vocabulary: Vocabulary) -> Wording {
  Wording { vocabulary, parts: vocabulary.parts.filter(part => sizes.has(part.size)) }
}
