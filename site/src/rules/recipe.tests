import ./examples { Example }
import ./helpers { report_of }
import ./key_notation
import ./ramp { Ramp }
import ./wiring

test "a quarter of the way through the dissolve, a frame is one quarter the second clip" {
  ingredients = recipe_for(report_of(Example.chase.shot()), 1039).ingredients
  expect ingredients.map(it => "{it.frame}: {it.part.to_fixed(2)}")
    == ["1057: 0.25", "1058: 0.25", "1059: 0.25", "2048: 0.25"]
}

test "a third of the way between two frames, the nearer one has twice the part" {
  ingredients = recipe_for(report_of(Example.rewind.shot()), 1002).ingredients
  expect ingredients.map(it => "{it.frame}: {it.part.to_fixed(2)}")
    == ["1002: 0.50", "1001: 0.33", "1002: 0.17"]
}

test "a ramp's frame is mixed by how near its time is to each of two frames" {
  ramp = Ramp.of(key_notation.read("1001: 1001, 1005: 1006"))
  blank = examples.blank()
  shot = wiring.splice(blank, wiring.new_box(blank, "Ramp", :ramp(ramp)), 0)
  report = report_of(shot)
  expect recipe_for(report, 1002).ingredients.map(it => "{it.frame}: {it.part.to_fixed(2)}")
    == ["1002: 0.75", "1003: 0.25"]
}

test "the parts of every example's frames add up, and are of just the traced frames" (
  example: Example,
) {
  report = report_of(example.shot())
  for frame in report.needs.wanted.frames() {
    recipe = recipe_for(report, frame)
    expect (recipe.ingredients.sum(it => it.part) - 1.0).abs() < 0.000001
    expect recipe.ingredients.all(
      it => it.part > 0.0 and recipe.needed_from(it.source).has(it.frame)
    )
    expect recipe.ingredients.size == recipe.needed.values().sum(set => set.count())
  }
}
