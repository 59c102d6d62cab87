import ../store
import ./clash_card { ClashCard }

pub view ClashList() {
  <section class="panel">
    for at, clash in store.open_clashes key at {
      <ClashCard all={store.vocabulary} clash={clash} number="{at + 1}"/>
    }
  </section>
}
