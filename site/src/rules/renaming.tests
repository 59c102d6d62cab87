import sim
import ./helpers { add, browser, crowd, desk, editor, lines_and_columns }

fn target_words(said: Str) -> List<Text> {
  parsed = phrase.parse(said)
  targets(parsed).map(target => target.words(parsed))
}

expect target_words(`select line {number} [up]`) == ["select line", "select", "line", "up"]
expect target_words(`{number}`) == [""]

test "unused and short words come first, and one that would clash is turned down" {
  var all = desk()
  id = add(edit all, `select line {number}`, editor)
  add(edit all, "grab one", editor)
  add(edit all, `pop {number}`, editor)
  add(edit all, `zap {number}`, browser)
  add(edit all, `nab {number} now`, editor)
  add(edit all, "now", editor)

  spare: List<Text> = ["slurp", "zap", "grab", "bop", "nab", "yank", "select line"]
  advice = advise(all, id, Target { from: 0, to: 2 }, spare, Index.without(all, id))
  expect advice.offers.map(it => it.phrase.text())
    == [`yank {number}`, `slurp {number}`, `zap {number}`]
  expect advice.turned_down.map(it => "{it.word}: {it.clash?.kind.name else ""}")
    == ["bop: sound_alike", "nab: chain", "grab: duplicate"]
}

test "no more than nine words are offered" {
  var all = desk()
  id = add(edit all, `{number}`)
  spare = List.filled_by(12, n => "z{"a".repeat(n)}p")
  advice = advise(all, id, Target { from: 0, to: 0 }, spare, Index.without(all, id))
  expect advice.offers.size == 9 and advice.offers[1].phrase.text() == `zap {number}`
}

test "no word is offered that leaves a command with two readings" {
  all = lines_and_columns()
  id = all.commands.keys()[0]
  advice = advise(all, id, Target { from: 0, to: 1 }, ["zap"], Index.without(all, id))
  expect advice.offers.is_empty()
    and advice.turned_down.map(it => it.clash?.is_internal()) == [some(true)]
}

test "an offer keeps the phrase's anchors, even when its word goes in front" {
  (said, expected) = each(("^go$", "^zap$"), (`^{number}`, `^zap {number}`))
  var all = desk()
  id = add(edit all, said)
  advice = advise(all, id, targets(all.commands[id].phrase)[0], ["zap"], Index.without(all, id))
  expect advice.offers.map(it => it.phrase.text()) == [Text(expected)]
}

// Among 200 switches "go" would be in over 40,000 clashes, and one of them is enough.
test "turning down a word takes little work, however many clashes it has" {
  var all = crowd(each(2, 200))
  id = add(edit all, "mine")
  (others, target) = (Index.without(all, id), Target { from: 0, to: 1 })
  bare = sim.bytes_allocated(() => _ = advise(all, id, target, [], others))
  one_word =
    sim.bytes_allocated(() => expect advise(all, id, target, ["go"], others).turned_down.size == 1)
  expect one_word - bare < 100_000
}
