// Drawn names, each typed in two ways.
import random { Rng }
import ./samples { Draft, child, job }

// Each row has the ways to type one letter. No two rows are the same letter.
const letters: List<List<Text>> = [
  ["i", "I", "ı", "İ", "I\u{307}", "i\u{307}"],
  ["í", "Í", "i\u{301}", "ı\u{301}", "İ\u{301}"],
  ["ị", "Ị", "ı\u{323}", "İ\u{323}", "I\u{323}\u{307}"],
  ["ï", "Ï", "i\u{308}"],
  ["'", "‘", "’", "ʼ"],
  ["e", "E"],
  ["é", "É", "e\u{301}"],
  ["ė", "Ė", "E\u{307}"],
  ["ệ", "Ệ", "e\u{302}\u{323}", "e\u{323}\u{302}"],
  ["ş", "Ş", "s\u{327}"],
  ["ß", "SS", "ẞ"],
  ["σ", "ς", "Σ"],
]

const spaces: List<Text> = [" ", "  ", "\t", "\r\n", "\u{a0}", "\u{2009} ", "\u{3000}"]

const invisibles =
  "\u{ad}\u{34f}\u{61c}\u{200b}\u{200d}\u{200e}\u{200f}\u{3164}\u{fe0f}\u{feff}\u{e0041}"

// Two names as they were typed, and whether they're meant as one.
pub data Pair { first: Text, second: Text, is_same: Bool }

// The second has the first's words, or differs in one letter, or in where a word ends.
pub fn drawn_pair(seed: u64) -> Pair {
  var rng = random.new(seed)
  words = List.filled_by(
    1 + rng.below(3),
    _ => List.filled_by(1 + rng.below(3), _ => Int(rng.below(letters.size))),
  )

  var others = copy words
  match rng.below(4) {
    0 => others[0][rng.below(words[0].size)] = rng.below(letters.size)
    1 => others = [words.flat_map(word => word)]
    else => {}
  }

  Pair { first: typed(edit rng, words), second: typed(edit rng, others), is_same: words == others }
}

// Each word is a list of rows in `letters`.
fn typed(edit rng: Rng, words: [List<Int>]) -> Text {
  var visible = ""
  for at, word in words {
    if at > 0 or rng.below(4) == 0 { visible.add(spaces[rng.below(spaces.size)]) }
    for row in word { visible.add(letters[row][rng.below(letters[row].size)]) }
  }

  if rng.below(4) == 0 { visible.add(spaces[rng.below(spaces.size)]) }

  var name = ""
  hidden = invisibles.char_list()
  for char in visible.chars {
    if rng.below(6) == 0 { name.push_char(hidden[rng.below(hidden.size)]) }
    name.push_char(char)
    if rng.below(6) == 0 { name.push_char(hidden[rng.below(hidden.size)]) }
  }

  name
}

test "two children are refused just if their names are spellings of one" (seed: u64) {
  pair = drawn_pair(seed)
  children = [pair.first, pair.second].map(name => child(name, "2022-01-01"))
  expect Draft { children }.refusal()
    == if pair.is_same { "has two children with the same name" } else { none }
}

test "two jobs with one start are refused just if their titles are spellings of one" (seed: u64) {
  pair = drawn_pair(seed)
  jobs = [pair.first, pair.second].map(title => job("2022-01-01", "2022-12-31", "1/2", title))
  expect Draft { jobs }.refusal()
    == if pair.is_same { "has a job entered twice, with the same title and start" } else { none }
}
