import widgets/dialog
import widgets/shortcuts
import ../actions
import ../dialogs
import ./clash_card { KindBadge }

pub view Help() {
  <dialog.Dialog class="roomy" aria-label="Help" on.close={dialogs.close()}>
    <div class="columns">
      <div class="stack">
        <h2>"What it finds"</h2>
        <p>
          <KindBadge kind={:duplicate}/>
          " Two commands answer to the same words, or one can fill its slots with them in two ways."
        </p>
        <p>
          <KindBadge kind={:chain}/>" A command’s words also run two commands, one after the other."
        </p>
        <p>
          <KindBadge kind={:sound_alike}/>
          " Two commands may sound the same, or one sound apart. This goes by English spelling, so it can be wrong either way."
        </p>
        <p>
          "Commands that can never be active together are never reported. A clash that you mark as deliberate stays silent until one of its commands changes its phrase, its action, its context or a word list that it uses."
        </p>
        <h2>"Hands free"</h2>
        <p>
          "Outside a text field, type or spell a yellow label to pick its row. The bar at the bottom then shows what you can do with it."
        </p>
        <p>
          "Commands, contexts and word lists keep their letters for good. Clashes, spare words and files are numbered where they’re shown."
        </p>
        <p>"Everything stays in this browser."</p>
      </div>
      <div class="stack">
        <h2>"Keys"</h2>
        <shortcuts.Sheet commands={actions.general}/>
      </div>
    </div>
    <div class="row"><button class="end" on.click={dialogs.close()}>"Close"</button></div>
  </dialog.Dialog>
}
