// One delivered frame, and the source frames that it's made from.
import icons { Icon }
import ../rules/frames { FrameSet }
import ../rules/notation
import ../rules/recipe { Recipe }
import ../rules/report { Report, Source }
import ../rules/settings { read_frame }
import ../state/picks
import ../state/playhead
import ./entry { Entry }
import ./marks { FrameList }
import ./picture { Picture, hue_of }

pub view Viewer(report: Report, recipe: Recipe) {
  <section class="panel viewer" aria-label="Viewer">
    <header>
      <div class="position" on.focusin={playhead.go_to(playhead.frame)}>
        <Entry
          label="Delivered frame"
          text="{playhead.frame}"
          parse={read_frame}
          on.enter={playhead.go_to(value)}
        />
      </div>
      <button class="small ghost end" on.click={playhead.play_or_pause()}>
        if playhead.is_playing {
          <Icon name={icons.pause}/>"Pause"
        } else {
          <Icon name={icons.play}/>"Play"
        }
      </button>
    </header>
    <div class="screen">
      <Picture ingredients={recipe.ingredients} sources={report.sources}/>
      <div class="flags">
        if report.held_up_at_delivery().has(playhead.frame) { <span class="held">"Held up"</span> }
        if picks.spoiled_at(report.shot.delivery().id).has(playhead.frame) {
          <span class="spoiled">"Spoiled"</span>
        }
      </div>
    </div>
    <h3>"Made from"</h3>
    <ul>
      for source in report.sources {
        needed = recipe.needed_from(source.id)
        if not needed.is_empty() { <Contribution source={source} needed={needed}/> }
      }
      if recipe.ingredients.is_empty() {
        <li class="muted">"No source is wired to this frame."</li>
      }
    </ul>
  </section>
}

view Contribution(source: Source, needed: FrameSet) {
  lacking = needed.shared_with(source.missing)

  <li>
    <i style.background-color="hsl({hue_of(source.id)} 60% 55%)"></i>
    "{source.name} "
    <FrameList class="needed" text={notation.write_briefly(needed, 6)}/>
    if not lacking.is_empty() {
      " " <small>"lacks {notation.write_briefly(lacking, 3)}"</small>
    }
  </li>
}
