// Evening keeps the loops and branches that partners share.
import ./curve { Point, distance_to, point, resample }
import ./drawing { Points }
import ./figures { stray, through, two_wings, work_of }
import ./grouping { Ease }
import ./placing { best_place }
import ./symmetry { Kind, mirror }
import ./work { Work }

fn shown(work: Work, ease: Ease) -> List<Points> {
  work.interpret().grouping.picture(work.drawing.strokes, ease).map(stroke => stroke.points)
}

// Returns the farthest that any stroke is from where it was drawn, halfway or at the end.
fn worst_move(work: Work) -> F64 {
  grouping = work.interpret().grouping
  var worst = 0.0
  for stroke in work.drawing.strokes {
    for ease in [50, 100] {
      drawn = resample(stroke.points, 400) + stroke.points
      worst = max(worst, stray(drawn, grouping.show(stroke, ease).points))
    }
  }

  worst
}

fn kinds(work: Work) -> List<Kind> {
  work.interpret().grouping.groups.map(group => group.symmetry.kind)
}

fn object_of(lines: [Points], kind: Kind) -> Work {
  var work = work_of(lines)
  strokes = copy work.drawing.strokes
  work.make_object(strokes, best_place(strokes, kind))
  work
}

const arrow = through([(600, 490), (600, 310), (570, 350), (600, 310), (630, 350)])

const upright_leaf =
  through([(600, 500), (600, 400), (625, 310), (600, 220), (575, 310), (600, 400)])

test "an arrow or a leaf that's its own mirror image stays as it is between two wings" {
  work = work_of(two_wings + [each(arrow, upright_leaf)])
  expect kinds(work) == [mirror] and work.interpret().ghosts.is_empty()
  expect worst_move(work) <= 4.0
}

test "a leaf that's its own mirror image stays as it is when it's an object by itself" {
  work = object_of([upright_leaf], mirror)
  expect worst_move(work) <= 4.0 and work.interpret().ghosts.is_empty()
}

test "a lopsided arrow keeps both of its barbs" {
  lopsided = through([(603, 490), (600, 310), (566, 352), (600, 310), (628, 346)])
  evened = shown(work_of(two_wings + [lopsided]), 100)[2]
  expect evened.any(p => p.x <= 574.0) and evened.any(p => p.x >= 626.0)
}
