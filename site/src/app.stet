import widgets/dialog
import widgets/shortcuts
import widgets/tabs
import widgets/toasts
import widgets/tooltips
import ./actions
import ./browsing { Tab }
import ./dialogs
import ./views/clash_list { ClashList }
import ./views/command_editor { CommandEditor }
import ./views/command_table { CommandTable }
import ./views/context_editor { ContextEditor }
import ./views/context_tree { ContextTree }
import ./store
import ./views/file_list { FileList }
import ./views/help { Help }
import ./views/import_dialog { ImportDialog }
import ./views/list_cards { ListCards }
import ./views/list_editor { ListEditor }
import ./views/notices { Notice }
import ./views/paste_dialog { PasteDialog }
import ./views/pick_bar { PickBar }
import ./views/rename_dialog { RenameDialog }
import ./views/spare_words { SpareWords }
import ./views/top_bar { TopBar }
import ./views/try_phrase { TryPhrase }

view Page() {
  <div class="app" on.keydown={actions.press(event)}>
    <TopBar/>
    <Notice/>
    <div class="body">
      <ContextTree/>
      <Panels/>
    </div>
    <PickBar/>
    <OpenDialog/>
    <dialog.ConfirmDialog/>
    <toasts.ToastList/>
    <tooltips.Tooltips/>
  </div>
}

view Panels() {
  <main id="main" tabindex="-1">
    <tabs.Tabs
      id="panels"
      aria-label="Views"
      items={Tab.all}
      selected={browsing.tab}
      on.select={browsing.choose_tab(value)}
    >
      view label(tab) { "{tab.label}" }
    </tabs.Tabs>
    <tabs.Panel id="panels">
      match browsing.tab {
        :clashes => <ClashList/>
        :commands => <CommandTable/>
        :lists => <ListCards/>
        :spare_words => <SpareWords/>
        :files => <FileList/>
        :try_phrase => <TryPhrase/>
      }
    </tabs.Panel>
  </main>
}

view OpenDialog() {
  shown = dialogs.shown else return

  match shown {
    :command(draft) => <CommandEditor original={draft}/>
    :context(id, original) => <ContextEditor id={id} original={original}/>
    :list(id, name, lines) => <ListEditor id={id} original_name={name} original_lines={lines}/>
    :palette => <shortcuts.Palette
      commands={actions.available}
      on.run={actions.run(value)}
      on.close={dialogs.close()}
    />
    :paste => <PasteDialog/>
    :import_files => <ImportDialog/>
    :help => <Help/>
    :rename(id) => if store.vocabulary.commands.get(id) is some(command) {
      <RenameDialog key={command.phrase.text()} id={id} command={command}/>
    }
  }
}
