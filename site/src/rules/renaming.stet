// Offers safer names for a command, from the person's own list of spare words.
import ./clash { Clash }
import ./clashes { Index }
import ./contexts { Id }
import ./phrase { Mark, Phrase }
import ./vocabulary { Vocabulary }

// One digit is then enough to pick any of them.
const max_offers = 9

// The marks of a phrase that a spare word takes the place of. If there are none, it goes in front.
pub data Target { from: Size, to: Size }

// `clash` is the worst that the command would be in with this phrase.
pub data Verdict { word: Text, phrase: Phrase, clash: Clash? }

pub data Advice { offers: List<Verdict> = [], turned_down: List<Verdict> = [] }

// Each run of plain words can be replaced, and so can each word of a longer run.
pub fn targets(phrase: Phrase) -> List<Target> {
  var found = List<Target>(), from: Size = 0
  for at in 0..=phrase.marks.size {
    if phrase.marks.get(at) is some(:word(_)) { continue }
    if at - from > 1 { found.push(Target { from, to: at }) }
    for single in from..at { found.push(Target { from: single, to: single + 1 }) }
    from = at + 1
  }

  if found.is_empty() { [Target { from: 0, to: 0 }] } else { found }
}

pub fn Target.words(self, phrase: Phrase) -> Text {
  phrase.marks[@from..@to].map(mark => mark.text()).join(" ")
}

// Tries the spare words in a target's place, until enough of them have turned out to be safe.
pub fn advise(
  all: Vocabulary,
  id: Id,
  target: Target,
  spare_words: [Text],
  others: Index,
) -> Advice {
  // Only the person's own words are offered, and never one for which a clash was found.
  claim every offer in result.offers { spare_words.has(offer.word) and offer.clash is none }

  current = all.commands[id].phrase
  var advice = Advice {}, trial = copy all
  for word in by_preference(all, spare_words) {
    if advice.offers.size == max_offers { break }
    renamed = replaced(current, target, word) catch _ { continue }  // It would be too long.
    if renamed == current { continue }
    trial.commands[id].phrase = renamed
    verdict = Verdict { word, phrase: renamed, clash: clashes.involving(trial, id, others).first() }
    if verdict.clash is none {
      advice.offers.push(verdict)
    } else {
      advice.turned_down.push(verdict)
    }
  }

  advice
}

// Words that no phrase has yet come first, and then the shortest.
fn by_preference(all: Vocabulary, spare_words: [Text]) -> List<Text> {
  claim every word in result { spare_words.has(word) }

  spare_words.sorted_by(word => (not users(all, word).is_empty(), word.char_count()))
}

// The commands whose phrases have these words, one after another.
pub fn users(all: Vocabulary, said: Str) -> List<Id> {
  wanted = as_marks(said)
  all.commands.keys().filter(id => {
    marks = all.commands[id].phrase.marks
    any at in 0..marks.size { marks[at..].starts_with(wanted) }
  })
}

fn replaced(phrase: Phrase, target: Target, said: Str) -> Phrase {
  Phrase.of(phrase.marks[..target.from] + as_marks(said) + phrase.marks[target.to..])
}

fn as_marks(said: Str) -> List<Mark> { said.split(' ').list().map(word => Mark.word(word)) }
