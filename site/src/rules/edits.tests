import ./season { Round }

const sample = Plan([3, 2], ["wC*Rw_.w.", "Swwww~wCw"])

fn after_painting(row: Int, lane: Int, mark: Mark) -> List<Text>? {
  apply(sample, :paint(Square { row, lane }, mark))?.map
}

test "paint changes one square, and only where it belongs" {
  expect after_painting(1, 1, :ram) == ["wC*Rw_.w.", "SRwww~wCw"]
  expect after_painting(5, 0, :stream) == ["wC*Rw~.w.", "Swwww~wCw"]
  for mark in Mark.all {
    expect (after_painting(5, 0, mark) is not none) == (mark is :path | :stream)
    expect (after_painting(4, 0, mark) is none) == (mark is :path | :stream)
  }
}

test "moving her start or the buttercup leaves earth, and either can be painted over" {
  expect after_painting(8, 0, :start) == ["wC*Rw_.wS", ".wwww~wCw"]
  expect after_painting(8, 1, :buttercup) == ["wC.Rw_.w.", "Swwww~wC*"]
  expect after_painting(2, 0, :start) == ["wCSRw_.w.", ".wwww~wCw"]
  expect after_painting(0, 1, :start) == sample.map
}

test "a roof grows and shrinks just below its ridge" {
  expect apply(sample, :raise(1)) == Plan([3, 3], ["wC*Rw_..w..", "Swwww~w.C.w"])
  expect apply(sample, :lower(0)) == Plan([2, 2], ["w*w_.w.", "Sww~wCw"])
  expect apply(sample, :lower(1)) is none
}

test "roofs are added on the right, and lanes come and go at the back" {
  wider = Plan([3, 2, 2], ["wC*Rw_.w._...", "Swwww~wCw_..."])
  expect apply(sample, :add_roof) == wider and apply(wider, :remove_roof(2)) == sample
  expect apply(wider, :remove_roof(0)) == Plan([2, 2], [".w._...", "wCw_..."])
  expect apply(sample, :remove_roof(0)) is none
  expect apply(sample, :add_lane)?.map == ["....._...", "wC*Rw_.w.", "Swwww~wCw"]
  expect apply(sample, :remove_lane)?.map == ["Swwww~wCw"]
}

test "the Final is as big as a farm can be" {
  change = each(Edit.raise(0), :raise(1), :raise(2), :raise(3), :add_roof, :add_lane)
  expect apply(Round.final.plan(), change) is none
}

fn roofs_in(line: Str) -> List<Text> { line.replace("~", "_").split('_').map(part => "{part}") }

test "changing one roof leaves the others' squares alone" {
  plan = Round.all[each(0..Round.all.size)].plan()
  for roof in 0..plan.roofs.size {
    for change in [Edit.raise(roof), :lower(roof), :remove_roof(roof)] {
      changed = apply(plan, change) else continue
      for lane, line in plan.map {
        var before = roofs_in(line), after = roofs_in(changed.map[lane])
        _ = before.remove(roof)
        if change is not :remove_roof(_) { _ = after.remove(roof) }
        expect after == before
      }
    }
  }
}
