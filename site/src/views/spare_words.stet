// The person's own short words, which renaming draws on.
import icons { Icon }
import router
import ../rules/labels
import ../rules/renaming
import ../store
import ./parts { Tag }

// It's kept out here so that it outlasts a look at another view.
var typed = ""

task guard_typing {
  run while not @typed.is_blank()

  await router.ask_before_leaving("Leave without adding the spare words that you’ve typed?")
}

pub view SpareWords() {
  var problem = ""
  live words = store.current.spare_words

  fn add() {
    offered = copy @typed
    store.change_register((edit it) => it.add_spare_words(offered)) catch e {
      @problem = e.message
      return
    }

    @typed = ""
  }

  <div class="panel">
    <header>
      <hgroup>
        <h2>{@words.size.with_noun("spare word", "spare words")}</h2>
        <p>
          "Keep short words that you like to say. Renaming a command offers the ones that are safe for it."
        </p>
      </hgroup>
    </header>
    <form on.submit={add()}>
      <input
        aria-label="Words to add"
        placeholder="Add words, with commas between"
        autocomplete="off"
        value={edit @typed}
        on.input={@problem = ""}
      />
      <button disabled={@typed.is_blank()}>"Add"</button>
      <p class="danger" role="alert">{@problem}</p>
    </form>
    <ul>
      for at, word in @words key word {
        <SpareWord word={word} number={labels.number(at, @words.size)}/>
      }
    </ul>
  </div>
}

view SpareWord(word: Str, number: Str) {
  live users = renaming.users(store.vocabulary, word).size

  <li class="sheet-card">
    <Tag label={number}/>
    <div>
      <span class="spoken">{word}</span>
      if @users > 0 {
        " " <small class="muted">"in {@users.with_noun("command", "commands")}"</small>
      }
    </div>
    <button
      class="ghost icon small"
      aria-label="Remove {word}"
      on.click={store.remove_spare_word(word)}
    >
      <Icon name={icons.x}/>
    </button>
  </li>
}
