import ./words

const alike = """
  right=write, two=to, too=two, four=for, one=won, eight=ate, new=knew, no=know, by=buy, bye=by
  cache=cash, cell=sell, site=sight, cite=site, base=bace, check out=checkout, a line=align
  break=brake, pair=pear, there=their, here=hear, root=route, queue=kyoo, sum=some, whole=hole
  which=witch, week=weak, mail=male, plain=plane, wait=weight, row=roe, see=sea, be=bee, i=eye
  sync=sink, find=fined, paste=paist, byte=bite, wrap=rap, roll=role, main=mane, meet=meat
  """

const different = """
  tab=tape, bit=bite, save=safe, line=lime, go=do, cut=cat, down=done, copy=cope, her=here
  next=nest, left=lift, four=far, push=posh, fifteen=fifty, café=cafe
  """

fn pairs_that_match(text: Str, should_match: Bool) -> List<Text> {
  text.replace("\n", ", ").split_text(", ").list().filter_map(pair => {
    (a, some(b)) = pair.cut('=') else panic("not a pair")
    if (pronounce(a) == pronounce(b)) == should_match { some(Text(pair)) } else { none }
  })
}

expect pairs_that_match(alike, false) == []
expect pairs_that_match(different, true) == []

expect pronounce("knight's move").join(" ") == "n eye t s m oo v"
expect pronounce("add").join(" ") == "a d"
expect pronounce("日本").join(" ") == "日 本"
expect close_to("m") == ["n"] and close_to("n").has("m") and close_to("w") == []

test "every word that can be typed makes some sound" (typed: Text) {
  said = words.split(typed) catch _ { return }
  for word in said { expect not pronounce(word).is_empty() }
}

expect odd_one_out(pronounce("stab"), pronounce("tab")) == 0
expect odd_one_out(pronounce("tab"), pronounce("stab")) is none
expect odd_one_out(pronounce("two"), pronounce("too")) is none

test "closeness goes both ways" {
  for sound, others in neighbors { expect others.all(other => close_to(other).has(sound)) }
}
