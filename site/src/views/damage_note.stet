// Says in words what the picked source frames would spoil.
import icons { Icon }
import ../rules/frames { FrameSet, Run }
import ../rules/notation
import ../rules/report { Damage, Source }
import ../rules/settings { read_range }
import ../state/picks
import ../state/session
import ./entry { Entry }
import ./marks { FrameList }

pub view DamageNote() {
  <div class="damage-note">
    if picks.damaged_source is some(source) and picks.damage is some(damage) {
      <Entry
        key={source.id}
        label="Damaged"
        text={notation.write_run(damage.frames)}
        parse={read_range}
        on.enter={picks.set_damage(Damage { source: source.id, frames: value })}
      />
      <div class="words">
        <Consequence source={source} frames={damage.frames}/>
        <small class="muted">
          "Select any source frame to try another, or hold Shift for a range."
        </small>
      </div>
      <Marking source={source} frames={FrameSet.of([damage.frames])}/>
      <button
        class="small ghost icon"
        aria-label="Clear the damage"
        data-tip="Clear the damage"
        on.click={picks.set_damage(none)}
      >
        <Icon name={icons.x}/>
      </button>
    } else {
      <p class="muted">
        "Is a frame damaged? Select it in a source's strip, to see every delivered frame that it would spoil."
      </p>
    }
  </div>
}

view Consequence(source: Source, frames: Run) {
  live spoiled = picks.spoiled_at(session.shot.delivery().id)

  <p role="status">
    "{source.name} {notation.write_run(frames)} would spoil "
    if @spoiled.is_empty() {
      <strong class="harmless">"no delivered frames"</strong>
      "."
    } else {
      <strong>{@spoiled.count().with_noun("delivered frame", "delivered frames")}</strong>
      ": "
      <FrameList text={notation.write(@spoiled)}/>
    }
  </p>
}

view Marking(source: Source, frames: FrameSet) {
  if not frames.shared_with(source.on_hand).is_empty() {
    <button class="small" on.click={picks.mark_picked(false)}>"Mark as missing"</button>
  }
  if not frames.minus(source.on_hand).is_empty() {
    <button class="small" on.click={picks.mark_picked(true)}>"Mark as on hand"</button>
  }
}
