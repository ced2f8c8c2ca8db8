// What one delivered frame is made from.
import ./clip
import ./effects { Effect, Input, Span }
import ./frames { Frame, FrameSet }
import ./needs { Needs }
import ./report { Report }
import ./shot { BoxId }

// A source frame, and its part of the picture. The parts of one picture add up to 1.
pub data Ingredient { source: BoxId, frame: Frame, part: F64 }

// `needed` has the frames of each source that this one delivered frame needs.
pub data Recipe { needed: Map<BoxId, FrameSet>, ingredients: List<Ingredient> }

pub fn Recipe.needed_from(self, id: BoxId) -> FrameSet { @needed.get(id) else FrameSet.empty() }

// `frame` has to be one that's delivered.
pub fn recipe_for(report: Report, frame: Frame) -> Recipe {
  spec graph = report.needs.graph
  claim every node, box in report.shot.boxes {
    if box.effect is :source(_) {
      every needed: Int {
        result.needed_from(box.id).holds(needed) == graph.shows(node, needed, graph.output(), frame)
      }
    }
  }

  traced = Needs.of(report.needs.graph, FrameSet.of_frames([frame])) catch _ {
    panic("one delivered frame needs no more than all of them")
  }

  parts = parts_by_node(traced, frame)
  var recipe = Recipe { needed: Map(), ingredients: [] }
  for node, box in report.shot.boxes {
    invariant every done, earlier in report.shot.boxes[..node] {
      if earlier.effect is :source(_) {
        recipe.needed.get(earlier.id) is some(found) and every needed: Int {
          found.holds(needed) == graph.shows(done, needed, graph.output(), frame)
        }
      }
    }

    if box.effect is not :source(_) { continue }
    recipe.needed[box.id] = traced.needed_from(node)
    for needed, part in parts[node] {
      recipe.ingredients.push(Ingredient { source: box.id, frame: needed, part })
    }
  }

  recipe
}

// The parts are only for the preview, so they can be rounded. No list of frames depends on them.
fn parts_by_node(traced: Needs, delivered: Frame) -> List<Map<Frame, F64>> {
  var parts = List.filled(traced.asked.size, Map<Frame, F64>())
  parts[traced.graph.output()][delivered] = 1.0
  for at, node in reverse traced.graph.nodes {
    for input in Input.all {
      feeder = node.feeder(input) else continue
      for frame, part in copy parts[at] {
        span = node.effect.asks(input, frame) else continue
        for taken in span.first..=span.last {
          needed = clip.needed_frame(traced.graph.nodes[feeder].clip_range, taken)
          parts[feeder].get_or_insert(needed, 0.0) += part
            * share(node.effect, input, frame, taken, span)
        }
      }
    }
  }

  parts
}

fn share(effect: Effect, input: Input, frame: Frame, taken: Int, span: Span) -> F64 {
  match effect {
    :retime(speed, pivot) => {
      time = F64(pivot) + F64((frame - pivot) * speed.frames_in) / F64(speed.frames_out)
      1.0 - (time - F64(taken)).abs()
    }
    :ramp(ramp) => 1.0 - ramp.time_at(frame).past(taken).abs()
    :dissolve(fade) => {
      progress = (F64(frame - fade.start) / F64(fade.end - fade.start)).clamp(0.0, 1.0)
      if input is :b { progress } else { 1.0 - progress }
    }
    :over => 0.5
    else => 1.0 / F64(span.last - span.first + 1)
  }
}
