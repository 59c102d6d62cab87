// Offers safer names for a command, from the person's own list of spare words.
import ./clash { Clash, is_real }
import ./clashes { Index, index_stays_fresh, is_clear }
import ./contexts { Id }
import ./phrase { Term, Phrase }
import ./vocabulary { Command, Vocabulary }

// One digit is then enough to pick any of them.
const max_offers = 9

// The terms of a phrase that a spare word takes the place of. If there are none, it goes in front.
pub data Target { from: Size, to: Size }

// `clash` is one of the worst kind that the command would be in with this phrase.
pub data Verdict { word: Text, phrase: Phrase, clash: Clash? }

pub data Advice { offers: List<Verdict> = [], turned_down: List<Verdict> = [] }

// Each run of plain words can be replaced, and so can each word of a longer run.
pub fn targets(phrase: Phrase) -> List<Target> {
  // Renaming never takes away a slot or a bracket.
  claim result.size > 0 and every target in result {
    target.from <= target.to <= phrase.terms.size
      and every term in phrase.terms[target.from..target.to] { term is :word(_) }
  }

  var found = List<Target>(), from: Size = 0
  for at in 0..=phrase.terms.size {
    if phrase.terms.get(at) is some(:word(_)) { continue }
    if at - from > 1 { found.push(Target { from, to: at }) }
    for single in from..at { found.push(Target { from: single, to: single + 1 }) }
    from = at + 1
  }

  if found.is_empty() { [Target { from: 0, to: 0 }] } else { found }
}

pub fn Target.words(self, phrase: Phrase) -> Text {
  phrase.terms[@from..@to].map(term => term.text()).join(" ")
}

// Tries the spare words in a target's place, until enough of them have turned out to be safe.
pub fn advise(
  all: Vocabulary,
  id: Id,
  target: Target,
  spare_words: [Text],
  others: Index,
) -> Advice {
  require all.commands.has(id), target.from <= target.to <= all.commands[id].phrase.terms.size
  spec original = all.commands[id].phrase

  // Only the person's own words are offered, and never one for which a clash was found.
  claim every offer in result.offers { spare_words.has(offer.word) and offer.clash is none }

  // The phrase that's offered is the old one, with just that word in just the target's place.
  claim every offer in result.offers { is_reworded(original, target, offer) }

  // Taking an offer leaves the command with no duplicate, chain or guess.
  claim if others.knows_all_but(all, id) {
    every offer in result.offers { is_safe(all, id, offer) }
  }

  // A word is only turned down for a real clash, and none is passed over while there's room.
  claim every verdict in result.turned_down {
    is_reworded(original, target, verdict) and is_fair(all, id, verdict)
  }

  claim result.offers.size == max_offers
    or every word in spare_words { is_settled(result, original, target, word) }

  current = all.commands[id].phrase
  var advice = Advice {}, trial = copy all
  preferred = by_preference(all, spare_words)
  for at, word in preferred {
    invariant trial.commands.get(id) is some(tried) and is_renamed(all, trial, id, tried.phrase)
    invariant every done in preferred[..at] { is_settled(advice, current, target, done) }
    invariant every offer in advice.offers {
      spare_words.has(offer.word) and offer.clash is none and is_reworded(current, target, offer)
    }

    invariant every verdict in advice.turned_down {
      is_reworded(current, target, verdict) and is_fair(all, id, verdict)
    }

    if advice.offers.size == max_offers { break }
    renamed = replaced(current, target, word) catch _ { continue }  // It would be too long.
    if renamed == current { continue }
    trial.commands[id].phrase = renamed
    prove is_renamed(all, trial, id, renamed)
    proof index_stays_fresh(others, all, trial, id)
    verdict = Verdict { word, phrase: renamed, clash: clashes.worst_involving(trial, id, others) }
    if verdict.clash is none {
      advice.offers.push(verdict)
    } else {
      advice.turned_down.push(verdict)
    }
  }

  advice
}

// `renamed` is the same vocabulary, except that this command has this phrase.
spec fn is_renamed(all: Vocabulary, renamed: Vocabulary, id: Id, phrase: Phrase) -> Bool {
  all.commands.get(id) is some(command)
    and renamed.commands.get(id) == Command { ..command, phrase }
    and identical(renamed.contexts, all.contexts)
    and identical(renamed.lists, all.lists)
    and every other: Id {
      other == id or identical(renamed.commands.get(other), all.commands.get(other))
    }
}

spec fn is_safe(all: Vocabulary, id: Id, offer: Verdict) -> Bool {
  any renamed: Vocabulary {
    is_renamed(all, renamed, id, offer.phrase) and is_clear(renamed, id)
  }
}

spec fn is_reworded(original: Phrase, target: Target, verdict: Verdict) -> Bool {
  require target.from <= target.to <= original.terms.size

  verdict.phrase.anchors == original.anchors
    and verdict.phrase.terms
      == original.terms[..target.from] + as_terms(verdict.word) + original.terms[target.to..]
}

spec fn is_fair(all: Vocabulary, id: Id, verdict: Verdict) -> Bool {
  verdict.clash is some(found) and found.involves(id) and any renamed: Vocabulary {
    is_renamed(all, renamed, id, verdict.phrase) and is_real(renamed, found)
  }
}

// It has a verdict, unless it makes no phrase or the same one.
spec fn is_settled(advice: Advice, original: Phrase, target: Target, word: Str) -> Bool {
  if replaced(original, target, word) returns renamed and renamed != original {
    (any offer in advice.offers { offer.word == word })
      or any verdict in advice.turned_down { verdict.word == word }
  }
}

// Words that no phrase has yet come first, and then the shortest.
fn by_preference(all: Vocabulary, spare_words: [Text]) -> List<Text> {
  claim every word in result { spare_words.has(word) }
  claim every word in spare_words { result.has(word) }

  spare_words.sorted_by(word => (not users(all, word).is_empty(), word.char_count()))
}

// The commands whose phrases have these words, one after another.
pub fn users(all: Vocabulary, said: Str) -> List<Id> {
  wanted = as_terms(said)
  all.commands.keys().filter(id => {
    terms = all.commands[id].phrase.terms
    any at in 0..terms.size { terms[at..].starts_with(wanted) }
  })
}

fn replaced(phrase: Phrase, target: Target, said: Str) -> Phrase {
  terms = phrase.terms[..target.from] + as_terms(said) + phrase.terms[target.to..]
  Phrase.of(terms, phrase.anchors)
}

fn as_terms(said: Str) -> List<Term> {
  spec words = said.bytes.parts(' ')
  claim result.size == words.size
  claim every at, term in result { term is :word(word) and word == words[at] }

  said.split(' ').list().map(word => Term.word(word))
}
