import ./views/clash_list { ClashList }

view Page() {
  <main class="flow"><h1>"Spoken Command Register"</h1><ClashList/></main>
}
