// Draws the example that comes with a clash.
import ../rules/clash { Clash }
import ../rules/labels
import ../rules/sounds

// The words are written once, with one reading bracketed above them and the other below.
pub view BothReadings(clash: Clash) {
  <figure class="exact">
    <div class="over reading-0" data-label={labels.label(clash.whole.command)}></div>
    <div class="words">
      for at, part in clash.parts key at {
        if at > 0 { " " }
        <div class="reading-{at + 1}">
          <span class="said">{part.said()}</span>
          <div class="under" data-label={labels.label(part.command)}></div>
        </div>
      }
    </div>
  </figure>
}

// The two phrases of a guess, each over the sounds that it's thought to have.
pub view BothSounds(clash: Clash) {
  live first = sounds.pronounce(clash.whole.said())
  live second = sounds.pronounce(clash.parts[0].said())

  <figure class="guess">
    <div class="reading-0"><Sounded said={clash.whole.said()} heard={@first} other={@second}/></div>
    <span class="alike" role="img" aria-label="may sound like">"≈"</span>
    <div class="reading-1">
      <Sounded said={clash.parts[0].said()} heard={@second} other={@first}/>
    </div>
  </figure>
}

view Sounded(said: Str, heard: [Text], other: [Text]) {
  live odd_one = sounds.odd_one_out(heard, other)

  <span class="said">{said}</span>
  <span class="sounds">
    for at, sound in heard key at {
      if at > 0 { " " }
      if @odd_one == at { <mark>{sound}</mark> } else { "{sound}" }
    }
  </span>
}
