// Compares guests' names as the agency and the desk spell them. Accents, titles, the order of the
// words, initials, small slips and the usual ways of writing Arabic in Latin letters are allowed
// for.
import text_search
import unicode

const titles: List<Text> = ["mr", "mrs", "ms", "miss", "mme", "mlle", "dr", "monsieur", "madame"]

// These may be left out, and sharing one says nothing.
const particles: List<Text> = ["el", "al", "ben", "ait", "de", "da", "du", "la", "le", "van", "von"]

const same_sounds: List<(Text, Text)> = [
  ("ou", "u"),
  ("oo", "u"),
  ("w", "u"),
  ("ee", "i"),
  ("y", "i"),
  ("ch", "sh"),
  ("ph", "f"),
  ("dj", "j"),
  ("q", "k"),
  ("c", "k"),
]

// Later words are ignored, which keeps a comparison quick.
const max_words = 8

// A word, or two neighbors written as one, as El Fassi may be. `words` has a bit for each word that
// it stands for, by position, and none for a particle.
type Piece { letters: List<Char>, words: u8, kind: Kind }
type Kind = word | initial | joined

pub type Name { pieces: List<Piece>, words: u8 }

pub fn Name.new(text: Str) -> Name {
  words = words_in(text)
  var pieces = List<Piece>(), all: u8 = 0, previous: u8 = 0
  for at, word in words.first_items(max_words) {
    bit: u8 = if particles.has(word) { 0 } else { 1 << at }
    if bit != 0 {
      pieces.push(Piece {
        letters: sounds(word),
        words: bit,
        kind: if is_initial(word) { :initial } else { :word },
      })
    }

    if at > 0 and not is_initial(word) and not is_initial(words[at - 1]) {
      pieces.push(Piece {
        letters: sounds(words[at - 1] + word),
        words: previous | bit,
        kind: :joined,
      })
    }

    all |= bit
    previous = bit
  }

  Name { pieces, words: all }
}

fn is_initial(word: Str) -> Bool { word.char_count() == 1 }

fn words_in(text: Str) -> List<Text> {
  var plain = ""
  for c in text_search.fold(text).chars {
    if unicode.is_letter(c) { plain.push_char(c) } else if c is not ('\'' | '’') { plain.push(' ') }
  }

  plain.words().map(word => Text(word)).filter(word => not titles.has(word))
}

fn sounds(word: Str) -> List<Char> {
  var spelled: Text = word
  for (written, sound) in same_sounds { spelled = spelled.replace(written, sound) }
  var letters = spelled.char_list()
  letters.dedup()
  if letters.size > 2 and letters.last() == 'e' { _ = letters.pop() }
  letters
}

// `partly` means that they share a word, but that isn't enough to go on.
pub type Likeness = same | partly | different

pub fn compare(a: Name, b: Name) -> Likeness {
  var found_a: u8 = 0, found_b: u8 = 0, shares_a_word = false
  for x in a.pieces {
    for y in b.pieces {
      if not is_alike(x, y) { continue }
      found_a |= x.words
      found_b |= y.words
      if x.kind is not :initial and y.kind is not :initial { shares_a_word = true }
    }
  }

  if not shares_a_word { return :different }
  (has_all_a, has_all_b) = (found_a == a.words, found_b == b.words)

  // One of them may have more words, such as a middle name.
  shares_two = found_a.count_ones() >= 2 and found_b.count_ones() >= 2
  if (has_all_a and has_all_b) or (shares_two and (has_all_a or has_all_b)) {
    :same
  } else {
    :partly
  }
}

fn is_alike(x: Piece, y: Piece) -> Bool {
  match (x.kind, y.kind) {
    (:word, :word) =>
      is_within(x.letters, y.letters, slips_allowed(max(x.letters.size, y.letters.size)))

    // Two slips could hide the whole of a short word.
    (:word, :joined) | (:joined, :word) => is_within(x.letters, y.letters, 1)
    (:joined, _) | (_, :joined) => false
    (:initial, _) | (_, :initial) => x.letters[0] == y.letters[0]
  }
}

table slips_allowed(letters: Size) -> Int {
  0..=3 => 0
  4..=6 => 1
  else  => 2
}

fn is_vowel(c: Char) -> Bool { c is 'a' | 'e' | 'i' | 'o' | 'u' }

// Whether so many slips can turn `a` into `b`. A slip is a letter that's added or dropped, two that
// are swapped, or one vowel for another. So a wrong consonant takes two, and Alami isn't Alaoui.
pub fn is_within(a: [Char], b: [Char], slips: Int) -> Bool {
  claim terminates
  decreases max(slips, 0)

  if (a.size - b.size).abs() > slips { return false }
  var at = 0
  while at < a.size and at < b.size and a[at] == b[at] { at += 1 }
  (x, y) = (a[at..], b[at..])
  if x.is_empty() or y.is_empty() { return true }
  if slips <= 0 { return false }

  is_swapped = x.size > 1 and y.size > 1 and x[0] == y[1] and x[1] == y[0]

  // allow(deep-input): each level uses up a slip, and callers allow two at most.
  is_within(x[1..], y, slips - 1)
    or is_within(x, y[1..], slips - 1)
    or (is_vowel(x[0]) and is_vowel(y[0]) and is_within(x[1..], y[1..], slips - 1))
    or (is_swapped and is_within(x[2..], y[2..], slips - 1))
}
