import widgets/toasts
import widgets/tooltips
import ./views/clash_list { ClashList }
import ./views/context_tree { ContextTree }
import ./views/top_bar { TopBar }

view Page() {
  <div class="app">
    <TopBar/>
    <div class="body">
      <ContextTree/>
      <main><ClashList/></main>
    </div>
    <toasts.ToastList/>
    <tooltips.Tooltips/>
  </div>
}
