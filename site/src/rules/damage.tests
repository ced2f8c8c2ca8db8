// These tests render random graphs forward, with a number for each picture, and see which delivered
// pictures change when one source frame does. The renderer shares no code with the rules.
import ./effects { Effect, Fade, Speed }
import ./frames { Run }
import ./helpers { report_of }
import ./ramp { Key, Keys, Measure, Ramp }
import ./recipe
import ./report { Damage }
import ./shot { Box, BoxId, Shot }

type Near = Int where -6 <= it <= 6
type Small = Int where 0 <= it <= 2
type Rate = Int where 1 <= it <= 5

// A ramp's values are in quarters, and its keys are 1, 2 or 4 frames apart, so floats hold its
// times exactly.
type LaterKeys = List<(Small, Near)> where 1 <= it.size <= 3

type Step =
  | source
  | shift(Near)
  | reverse(Near, Near)
  | retime(Rate, Rate, Near)
  | ramp(Measure, Near, Near, LaterKeys)
  | freeze(Near, Near, Near)
  | blend(Small, Small)
  | dissolve(Near, Rate)
  | cut(Near)
  | over

// Each step comes with how far back each of its inputs is wired.
type Steps = List<(Step, Small, Small)> where it.size <= 6

fn effect_of(step: Step) -> Effect {
  match step {
    :source => :source(FrameSet.empty())
    :shift(delay) => :shift(delay)
    :reverse(one, other) => :reverse(Run.between(one, other))
    :retime(frames_in, frames_out, pivot) => :retime(Speed { frames_in, frames_out }, pivot)
    :ramp(measure, start, first, later) => :ramp(ramp_of(measure, start, first, later))
    :freeze(one, other, held) => :freeze(Run.between(one, other), held)
    :blend(before, after) => :blend(before, after)
    :dissolve(start, length) => :dissolve(Fade { start, end: Int(start) + length })
    :cut(at) => :cut(at)
    :over => :over
  }
}

fn ramp_of(measure: Measure, start: Near, first: Near, later: LaterKeys) -> Ramp {
  quarter = if measure is :speed { 2500 } else { 250_000 }
  var list: List<Key> = [Key { frame: start, value: first * quarter }]
  for (gap, value) in later {
    list.push(Key { frame: list[list.size - 1].frame + [1, 2, 4][gap], value: value * quarter })
  }

  Ramp.of(Keys { measure, list })
}

fn graph_of(steps: Steps) -> Graph {
  var nodes: List<Node> = [Node { effect: :source(FrameSet.empty()) }]
  for at, (step, a, b) in steps {
    nodes.push(Node { effect: effect_of(step), a: max(0, at - a), b: max(0, at - b) })
  }

  Graph { nodes }
}

// Renders a frame when every source is black, but for one white frame.
fn brightness(graph: Graph, at: Size, frame: Int, white: (Size, Int)) -> F64 {
  node = graph.nodes[at]
  (a, b) = (node.a else 0, node.b else 0)
  match node.effect {
    :source(_) if node.clip_range is some(ends) and not ends.has(frame) =>
      brightness(graph, at, if frame < ends.first { ends.first } else { ends.last }, white)
    :source(_) => if (at, frame) == white { 1.0 } else { 0.0 }
    :delivery(_) => brightness(graph, a, frame, white)
    :shift(delay) => brightness(graph, a, frame - delay, white)
    :reverse(range) => brightness(graph, a, range.last - (frame - range.first), white)
    :freeze(range, held) if range.first <= frame <= range.last => brightness(graph, a, held, white)
    :freeze(_, _) => brightness(graph, a, frame, white)
    :cut(first_of_b) => brightness(graph, if frame < first_of_b { a } else { b }, frame, white)
    :over => brightness(graph, a, frame, white) + brightness(graph, b, frame, white)
    :blend(before, after) => {
      var total = 0.0
      for near in frame - before..=frame + after { total += brightness(graph, a, near, white) }
      total
    }
    :retime(speed, pivot) => {
      time = F64(pivot) + F64((frame - pivot) * speed.frames_in) / F64(speed.frames_out)
      brightness_between(graph, a, time, white)
    }
    :ramp(ramp) => brightness_between(graph, a, ramped(ramp.keys, frame), white)
    :dissolve(fade) => {
      progress = (F64(frame - fade.start) / F64(fade.end - fade.start)).clamp(0.0, 1.0)
      mix(brightness(graph, a, frame, white), brightness(graph, b, frame, white), progress)
    }
  }
}

fn brightness_between(graph: Graph, at: Size, time: F64, white: (Size, Int)) -> F64 {
  whole = time.floor().to_int() else panic("the time is small")
  (here, next) = (brightness(graph, at, whole, white), brightness(graph, at, whole + 1, white))
  mix(here, next, time - time.floor())
}

fn ramped(keys: Keys, frame: Int) -> F64 {
  if keys.measure is :time { return value_at(keys.list, frame) / 1_000_000.0 }

  (first, last) = (keys.list[0].frame, keys.list[keys.list.size - 1].frame)
  var moved = 0.0
  for step in min(first, frame)..max(first, frame) {
    for end in [step, step + 1] { moved += value_at(keys.list, end.clamp(first, last)) / 2.0 }
  }

  F64(first) + (if frame < first { -moved } else { moved }) / 10_000.0
}

fn value_at(keys: [Key], frame: Int) -> F64 {
  if keys.size > 2 and frame > keys[1].frame { return value_at(keys[1..], frame) }
  progress = F64(frame - keys[0].frame) / F64(keys[1].frame - keys[0].frame)
  mix(F64(keys[0].value), F64(keys[1].value), progress)
}

fn mix(one: F64, other: F64, part: F64) -> F64 { one * (1.0 - part) + other * part }

test "needs and damage agree with rendering the shot" (steps: Steps, wanted: List<Near>) {
  graph = graph_of(steps)
  needs = Needs.of(graph, FrameSet.of_frames(wanted.map(frame => Frame(frame))))
  for at, node in graph.nodes {
    if node.effect is not :source(_) { continue }
    for taken in -12..=12 {
      lit = needs.wanted.frames()
        .filter(frame => brightness(graph, graph.output(), frame, (at, taken)) > 0.0)
      expect needs.asked[at].has(taken) == not lit.is_empty()

      var bad = List.filled(graph.nodes.size, FrameSet.empty())
      bad[at] = FrameSet.of_frames([taken])
      expect spoiled_among_asked(needs, bad)[graph.output()].frames() == lit
    }
  }
}

// Each source has every even frame nearby on hand. The sources take the Clip ranges in turn.
fn shot_of(steps: Steps, delivered: Run, ranges: [Run?]) -> Shot {
  on_hand = FrameSet.of_frames(List.filled_by(13, at => Frame(2 * at - 12)))
  var boxes = List<Box>()
  for id, node in graph_of(steps).nodes {
    boxes.push(
      if node.effect is :source(_) {
        clip_range = ranges[boxes.count(box => box.effect is :source(_)) % ranges.size]
        Box { id, name: "Plate", effect: :source(on_hand), clip_range }
      } else {
        b: Int? = if node.effect.takes(:b) { node.b } else { none }
        Box { id, name: "Box", effect: node.effect, a: node.a.map(BoxId), b: b.map(BoxId) }
      }
    )
  }

  boxes.push(Box { id: 80, name: "Delivery", effect: :delivery(delivered), a: boxes.size - 1 })
  Shot { name: "Test", boxes }
}

test "with Clip ranges, the order, damage and tracing agree with rendering the shot" (
  steps: Steps,
  delivered: (Near, Near),
  one: (Near, Near),
  other: (Near, Near),
) {
  ranges: List<Run?> = [Run.between(one.0, one.1), Run.between(other.0, other.1)]
  report = report_of(shot_of(steps, Run.between(delivered.0, delivered.1), ranges))
  (graph, frames) = (report.needs.graph, report.needs.wanted.frames())
  recipes = frames.map(frame => recipe.recipe_for(report, frame))
  endless = report_of(shot_of(steps, report.shot.range(), [none]))
  var held_up = List<Frame>()
  for turn, source in report.sources {
    ends = ranges[turn % 2] else panic("each has a range")
    expect source.past_ends.frames()
      == endless.needed_from(source.id).frames().filter(frame => not ends.has(frame))
    expect source.needed.frames().all(frame => -6 <= frame <= 6)
    expect report.needed_from(source.id) == source.needed
    expect report.held_up_at(source.id) == source.missing
    for white in -8..=8 {
      lit = frames.filter(
        frame => brightness(graph, graph.output(), frame, (source.id, white)) > 0.0
      )
      expect source.needed.has(white) == not lit.is_empty()
      expect source.missing.has(white) == (not lit.is_empty() and white % 2 != 0)
      if white % 2 != 0 { held_up.extend(lit) }

      spoiled = report.spoiled_by(Damage { source: source.id, frames: Run.single(white) })
      expect spoiled.get(80) == FrameSet.of_frames(lit)
      expect spoiled.get(source.id) == source.needed.shared_with(FrameSet.of_frames([white]))
      for at, frame in frames {
        expect recipes[at].needed_from(source.id).has(white) == lit.has(frame)
        expect recipes[at].ingredients.count(it => (it.source, it.frame) == (source.id, white))
          == if lit.has(frame) { 1 } else { 0 }
      }
    }
  }

  expect report.held_up_at_delivery() == FrameSet.of_frames(held_up)
}

test "a Clip range that only just takes in what's asked for changes no answer" (
  steps: Steps,
  delivered: (Near, Near),
  damaged: (Near, Near),
) {
  range = Run.between(delivered.0, delivered.1)
  before = report_of(shot_of(steps, range, [none]))
  after = report_of(shot_of(steps, range, before.sources.map(source => source.needed.extent())))
  expect after.sources == before.sources and after.held_up == before.held_up
  expect recipe.recipe_for(after, range.first) == recipe.recipe_for(before, range.first)
  for source in before.sources {
    harm = Damage { source: source.id, frames: Run.between(damaged.0, damaged.1) }
    expect after.spoiled_by(harm) == before.spoiled_by(harm)
  }
}
