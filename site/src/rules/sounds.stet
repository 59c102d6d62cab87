// Guesses how words sound from how they're spelled. It only knows English, and only roughly, which
// is why anything that's found by ear is called a guess.

type Rule { before: Text, letters: Text, after: Text, sounds: List<Text> }

const spelling: [u8] = embed "spelling.txt"
const rules: Map<u8, List<Rule>> = read_rules(spelling.utf8_lossy())
const long_endings: List<Text> = ["e", "es", "ed", "er", "ers", "ing"]

// A recognizer easily takes one of each pair for the other.
const close_pairs: List<Text> = [
  "p b", "t d", "k g", "f v", "s z", "ch j", "ch sh", "s sh", "m n", "n ng", "f th", "f s", "b v",
  "b d", "p t", "i e", "i ee", "a e", "o u", "oo uu",
]

const neighbors: Map<Text, List<Text>> = read_pairs(close_pairs)

// These are easily lost or imagined, as between "line" and "lines", or "fifty" and "fifteen".
const faint: List<Text> = ["s", "z", "t", "d", "n", "h"]

// The gaps between words make no sound, so "check out" and "checkout" come out the same.
pub fn pronounce(said: Str) -> List<Text> { said.split(' ').list().flat_map(pronounce_word) }

// The sounds, and then the words as they're written. Those have a space in front, which no sound
// has.
pub fn transcribe(said: Str) -> List<Text> {
  claim is_transcript(result, said)

  heard = pronounce(said)
  if heard.any(is_written) { panic("a sound begins with a space") }
  words = said.split(' ').list().map(word => " {word}")
  prove audible(heard) == heard and audible(words) == []
  prove written(heard) == [] and written(words) == said.bytes.parts(' ')
  heard + words
}

pub spec fn is_transcript(symbols: [Text], said: Str) -> Bool {
  opaque

  pronounce(said) returns _
    and audible(symbols) == pronounce(said)
    and written(symbols) == said.bytes.parts(' ')
}

pub fn is_written(symbol: Str) -> Bool { symbol.starts_with(" ") }

pub spec fn audible(symbols: [Text]) -> [Text] { symbols.filter(it => not it.starts_with(" ")) }

pub spec fn written(symbols: [Text]) -> [[u8]] {
  symbols.flat_map(it => if it.starts_with(" ") { [it.bytes[1..]] } else { [] })
}

pub fn close_to(sound: Str) -> List<Text> { neighbors.get(sound) else [] }

pub fn is_faint(sound: Str) -> Bool { faint.has(sound) }

// They're the same sounds, but for at most one slip.
pub spec fn are_alike(a: [Text], b: [Text]) -> Bool {
  decreases a.size

  a == b
    or slips_first(a, b)
    or (a.size > 0 and b.size > 0 and a[0] == b[0] and are_alike(a[1..], b[1..]))
}

// Their first sounds are close, or one begins with a faint sound of its own. The rest is the same.
pub spec fn slips_first(a: [Text], b: [Text]) -> Bool {
  (a.size > 0 and b.size > 0 and are_close(a[0], b[0]) and a[1..] == b[1..])
    or (a.size > 0 and faint.has(a[0]) and a[1..] == b)
    or (b.size > 0 and faint.has(b[0]) and a == b[1..])
}

spec fn are_close(a: Str, b: Str) -> Bool {
  neighbors.get(a) is some(near_a)
    and neighbors.get(b) is some(near_b)
    and near_a.has(b)
    and near_b.has(a)
}

pub proof fn likeness_is_mutual(a: [Text], b: [Text]) {
  decreases a.size
  claim are_alike(a, b) == are_alike(b, a)

  if a.size > 0 and b.size > 0 { likeness_is_mutual(a[1..], b[1..]) }
}

// For two phrases that are one slip apart, returns where `heard` has a sound that `other` lacks.
pub fn odd_one_out(heard: [Text], other: [Text]) -> Size? {
  at = heard.common_prefix(other).size
  if at < heard.size and heard.size >= other.size { at } else { none }
}

fn pronounce_word(spelled: Str) -> List<Text> {
  word = spelled.replace("'", "")
  var sounds = List<Text>(), at: Size = 0
  while at < word.size {
    rule = rule_at(word, at)
    for sound in rule.sounds {
      // A doubled letter is one sound.
      if sounds.last() != sound { sounds.push(sound) }
    }

    at += rule.letters.size
  }

  sounds
}

// A letter that no rule covers stands for itself.
fn rule_at(word: Str, at: Size) -> Rule {
  if rules.get(word[at]) is some(candidates) {
    for rule in candidates {
      if rule.fits(word, at) { return rule }
    }
  }

  letter = "{word[at..].chars.first() else panic("`at` is inside the word")}"
  Rule { before: "", after: "", sounds: [letter], letters: letter }
}

fn Rule.fits(self, word: [u8], at: Size) -> Bool {
  if not word[at..].starts_with(@letters) { return false }
  end = at + @letters.size
  (every i, sign in @before.bytes { sign_fits(sign, word, at - @before.size + i) })
    and every i, sign in @after.bytes { sign_fits(sign, word, end + i) }
}

fn sign_fits(sign: u8, word: [u8], at: Int) -> Bool {
  letter = word.get(at) else return sign == '_'
  match sign {
    'V' => is_vowel(letter)
    'C' => not is_vowel(letter)
    '%' => word[at - 1] != 'x' and long_endings.any(ending => word[at..] == ending.bytes)
    else => letter == sign
  }
}

fn is_vowel(letter: u8) -> Bool { letter is 'a' | 'e' | 'i' | 'o' | 'u' | 'y' }

// The rules are filed under their first letter.
fn read_rules(text: Str) -> Map<u8, List<Rule>> {
  var filed = Map<u8, List<Rule>>()
  for line in text.lines() {
    if line.is_empty() or line.starts_with("#") { continue }
    fields = line.split(' ').list()
    (before, some(rest)) = fields[0].cut('[') else panic("a rule has no [")
    (letters, some(after)) = rest.cut(']') else panic("a rule has no ]")
    rule = Rule { before, letters, after, sounds: fields[1..].map(sound => Text(sound)) }
    filed.get_or_insert(letters[0], []).push(rule)
  }

  filed
}

fn read_pairs(pairs: [Text]) -> Map<Text, List<Text>> {
  var filed = Map<Text, List<Text>>()
  for pair in pairs {
    (a, some(b)) = pair.cut(' ') else panic("a pair has two sounds")
    filed.get_or_insert(a, []).push(b)
    filed.get_or_insert(b, []).push(a)
  }

  filed
}
