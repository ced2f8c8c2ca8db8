// The bar at the top of the page.
import icons { Drawing, Icon }
import uploads
import widgets/menus
import ../rules/examples { Example }
import ../state/commands
import ../state/documents
import ../state/session

pub view Toolbar() {
  <header class="toolbar">
    <h1><Icon name={icons.clapperboard}/>"Which Frames Are Needed"</h1>
    <p class="shot-name">{session.shot.name}</p>
    <div class="tools">
      <NewMenu/>
      <uploads.FileButton
        class="ghost"
        accept=".json"
        multiple={false}
        on.files={for file in value { documents.open_file(file) }}
      >
        <Icon name={icons.folder_open}/>"Open"
      </uploads.FileButton>
      <button class="ghost" data-tip="Save the shot to a file" on.click={documents.save_file()}>
        <Icon name={icons.save}/>"Save"
      </button>
      <Tool
        label="Undo"
        icon={icons.undo_2}
        disabled={not session.can_undo}
        on.click={session.step_back()}
      />
      <Tool
        label="Redo"
        icon={icons.redo_2}
        disabled={not session.can_redo}
        on.click={session.step_forward()}
      />
      <Tool label="Help" icon={icons.circle_question_mark} on.click={commands.show_help(true)}/>
    </div>
  </header>
}

view NewMenu() {
  <menus.Menu class="ghost">
    view label() { <Icon name={icons.file_plus}/>"New" }
    <menus.MenuItem aria-label="Blank shot" on.click={documents.open_blank()}>
      <span class="choice">"Blank shot"<small>"One plate, wired to the delivery"</small></span>
    </menus.MenuItem>
    for example in Example.all {
      <menus.MenuItem aria-label={example.title} on.click={documents.open_example(example)}>
        <span class="choice">"Example: {example.title}"<small>{example.summary}</small></span>
      </menus.MenuItem>
    }
  </menus.Menu>
}

view Tool(label: Str, icon: Drawing, ...button) {
  <button class="ghost icon" aria-label={label} data-tip={label} ...><Icon name={icon}/></button>
}
