// The chosen box's settings and wires.
import icons { Icon }
import uploads
import ../rules/effects { Input }
import ../rules/kinds { kind_of }
import ../rules/notation
import ../rules/settings { read_name, settings_of, with_setting }
import ../rules/shot { Box, BoxId, Shot, Socket }
import ../rules/wiring
import ../state/editing
import ../state/session
import ./entry { Entry }
import ./marks { FrameList, KindIcon }

pub view Inspector(box: Box) {
  kind = kind_of(box.effect)

  <section class="panel inspector" aria-label="Chosen box">
    <header>
      <KindIcon kind={kind} class="kind"/>
      <h2>{kind.label}</h2>
      if kind is not :delivery {
        <button class="small ghost end" on.click={editing.remove(box.id)}>
          <Icon name={icons.trash_2}/>"Remove"
        </button>
      }
    </header>
    <div class="fields">
      <p class="muted">{kind.purpose}</p>
      if kind is :delivery { <DeliveryFields box={box}/> } else { <BoxFields box={box}/> }
    </div>
  </section>
}

// The delivery stands for the whole shot, so it's the shot that is named here.
view DeliveryFields(box: Box) {
  <Entry
    label="Shot name"
    text={session.shot.name}
    parse={read_name}
    on.enter={session.change_to(Shot { ..session.shot, name: value })}
  />
  <Settings box={box}/>
  <p class="needed muted">
    "Choose any box to change it, and drag between dots to rewire. Each box lists the frames that are needed from it, working back from here."
  </p>
}

view BoxFields(box: Box) {
  <Entry
    label="Name"
    text={box.name}
    parse={read_name}
    on.enter={editing.update(Box { ..box, name: value })}
  />
  <Settings box={box}/>
  if session.report?.needed_from(box.id) is some(needed) {
    <p class="needed">
      if needed.is_empty() {
        "No delivered frame shows this box."
      } else {
        "{needed.count().with_noun("frame", "frames")} needed: "
        <FrameList text={notation.write_briefly(needed, 6)}/>
      }
    </p>
  }
}

view Settings(box: Box) {
  for (setting, text) in settings_of(box) key setting {
    <Entry
      label={setting.label}
      text={text}
      hint={setting.hint}
      is_list={setting.is_list()}
      times_replaced={if setting is :on_hand { editing.times_files_accepted } else { 0 }}
      parse={with_setting(copy box, setting, _)}
      on.enter={editing.update(value)}
    />
    if setting is :on_hand { <FilePicker id={box.id}/> }
  }
  for input in box.effect.inputs() { <FeederChoice box={box} input={input}/> }
}

view FilePicker(id: BoxId) {
  <uploads.DropZone class="files" on.files={editing.take_stock(id, value)}>
    <uploads.FileButton class="small" on.files={editing.take_stock(id, value)}>
      "List from files"
    </uploads.FileButton>
    <small class="muted">"or drop them all here"</small>
  </uploads.DropZone>
}

view FeederChoice(box: Box, input: Input) {
  live choices = session.shot.boxes.filter(
    other => wiring.refusal_to_wire(session.shot, other.id, box.id) is none
  )

  label = if box.effect.takes(:b) { "Input {input.label}" } else { "Input" }

  <label>
    {label}
    <select
      aria-label={label}
      value={box.feeder(input)}
      on.change={editing.wire(value, Socket { box: box.id, input })}
    >
      <option value="">"Nothing"</option>
      for choice in @choices { <option value={choice.id}>{choice.name}</option> }
    </select>
  </label>
}
