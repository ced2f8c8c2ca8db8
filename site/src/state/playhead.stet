// The delivered frame that's being looked at.
import ../rules/frames { Frame }
import ../rules/recipe { Recipe, recipe_for }
import ../rules/ruler
import ./session

// This is half a film's rate, so that the eye can follow the ribbons.
const frames_a_second = 12

var wanted: Frame? = none
pub var is_playing = false

// It starts in the middle of the shot, and never leaves the delivered range.
pub live frame: Frame = ruler.nearest(@range, @wanted else @range.first + @range.count() / 2)

pub live recipe: Recipe? = if session.report is some(report) {
  recipe_for(report, @frame)
} else {
  none
}

live range = session.shot.range()

pub fn go_to(frame: Frame) { (@wanted, @is_playing) = (frame, false) }

pub fn rewind() { (@wanted, @is_playing) = (none, false) }

pub fn play_or_pause() { @is_playing = not @is_playing }

task play {
  run while @is_playing and session.report is not none

  loop {
    await sleep(1s / frames_a_second)
    @wanted = if @frame < @range.last { @frame + 1 } else { @range.first }
  }
}
