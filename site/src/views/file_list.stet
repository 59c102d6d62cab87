// The files that have been imported.
import icons { Icon }
import ../actions
import ../rules/labels
import ../store
import ./parts { Tag }

pub view FileList() {
  live files = store.current.sources.files

  <div class="panel">
    <header>
      <hgroup>
        <h2>{@files.size.with_noun("imported file", "imported files")}</h2>
        <p>"Import a file again after you edit it, and it replaces what it brought before."</p>
      </hgroup>
    </header>
    <ul>
      for at, name in @files key name {
        <li class="sheet-card">
          <Tag label={labels.number(at, @files.size)}/>
          <div>
            "{name} "
            <small class="muted">{store.current.sources.contents(store.vocabulary, name)}</small>
          </div>
          <button
            class="ghost icon small"
            aria-label="Remove {name}"
            data-tip="Remove"
            on.click={actions.run(:remove_file(name))}
          >
            <Icon name={icons.x}/>
          </button>
        </li>
      }
    </ul>
    if @files.is_empty() {
      <div class="empty">
        <Icon name={icons.files}/>
        <p>"Press Import files to bring in your .talon and .talon-list files."</p>
      </div>
    }
  </div>
}
