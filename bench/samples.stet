// Made-up entries for timing the package, and for testing it at full size.
import random

const syllables: List<Text> = [
  "an", "ber", "con", "de", "er", "for", "gi", "ing", "lo", "ment", "o", "pre", "qua", "re", "st",
  "tion",
]

fn word(edit rng: random.Rng) -> Text {
  var text = ""
  for _ in 0..2 + rng.below(6) { text.add(syllables[rng.below(syllables.size)]) }
  text
}

// Sorted words, some of them repeated.
pub fn words(count: Size) -> List<Text> {
  var rng = random.new(1)
  List.filled_by(count, _ => word(edit rng)).sorted()
}

// The sorted paths of a tree of files, in folders of uneven sizes and depths.
pub fn paths(count: Size) -> List<Text> {
  var rng = random.new(2), folders = List<Text>(), found = List<Text>()
  while found.size < count {
    if rng.below(8) == 0 {
      folders.truncate(max(folders.size - rng.below(3), 0))
      folders.truncate(6)
      folders.push(word(edit rng))
    }

    found.push("/srv/{folders.join("/")}/{word(edit rng)}.txt")
  }

  found.sorted()
}
