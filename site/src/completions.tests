// A symmetry that was chosen on one of the search's cards stays as that card's ghosts are added.
import json
import ./doodles
import ./drawing { Style }
import ./figures { dash, lines_of, middle_pose, sketch, star, two_figures, unfinished_sun }
import ./ghosts { Ghost }
import ./hand { Pose }
import ./reading { Reading }
import ./steps { cards, press, work_of }
import ./work { Work }

// Returns the position of the card that has the most of these strokes.
fn card_about(ids: [StrokeId], reading: Reading) -> Int {
  counts = reading.grouping.groups.map(group => ids.count(id => group.has(id)))
  counts.find(counts.max() else 0) else panic("there are no cards")
}

type Subject = neighbors | sun | flower | spotted_heart | spotted_star

fn draw_subject(subject: Subject, seed: Int) -> List<Stroke> {
  if subject == :neighbors { return two_figures(seed) }
  order = 4 + seed % 9
  count = 3 + seed / 9 % (order - 3)
  sketch(seed, 0.7, hand => match subject {
    :sun => {
      hand.draw(middle_pose, Style {}, doodles.oval(0.0, 0.0, 58.0, 58.0))
      for ray in 0..count {
        pose = Pose { ..middle_pose, degrees: 360.0 * F64(ray) / F64(order) }
        hand.draw(pose, Style {}, [(0, -75), (0, -150)])
      }
    }
    :spotted_heart => {
      doodles.heart(edit hand, middle_pose)
      hand.draw(middle_pose, Style {}, doodles.oval(55.0, -35.0, 12.0, 12.0))
    }
    :spotted_star => {
      hand.draw(middle_pose, Style {}, star(5))
      hand.draw(middle_pose, Style {}, doodles.oval(0.0, -100.0, 9.0, 9.0))
    }
    else => doodles.flower(edit hand, middle_pose, order, count)
  })
}

// Chooses a symmetry on some card, and adds `batch` ghosts at a time, with a reload after each lot.
fn choose_and_complete(subject: Subject, seed: Int, card: Int, ranks: [Int], batch: Int) {
  var work = work_of(lines_of(draw_subject(subject, seed)))
  var reading = work.interpret()
  if reading.grouping.groups.is_empty() { return }
  var index = card % reading.grouping.groups.size
  var group = copy reading.grouping.groups[index]
  for rank in ranks {
    chosen = copy group.kinds()[rank % group.kinds().size]
    press(edit work, index, chosen.label(), shown: reading.grouping)
    for _ in 0..8 {
      reading = work.interpret()
      index = card_about(group.founders(), reading)
      group = copy reading.grouping.groups[index]
      expect group.symmetry.kind == chosen
        and group.kinds().has(chosen)
        and not group.is_left_as_drawn
      ghosts = reading.ghosts.filter(ghost => ghost.group == index)
      if ghosts.is_empty() { break }
      if batch == 1 {
        work.accept(ghosts[0])
      } else {
        work.accept_all(ghosts[..min(batch, ghosts.size)])
      }

      work = json.try_decode<Work>(json.encode(work)) else panic("the work can't be read back")
    }
  }
}

test "whatever is chosen on any card stays chosen as its ghosts are added, and so does the next" (
  subject: Subject,
  seed: u16,
  card: u8,
  ranks: (u8, u8),
  is_singly: Bool,
) {
  set_time_limit(120s)
  choose_and_complete(
    subject,
    seed,
    card,
    [Int(ranks.0), Int(ranks.1)],
    if is_singly { 1 } else { 99 },
  )
}

// Returns the sun with 4-fold chosen, and the ghosts that were on offer just before that.
fn four_fold_sun() -> (Work, List<Ghost>) {
  var work = work_of(unfinished_sun())
  before = work.interpret()
  press(edit work, 0, "4-fold kaleidoscope")
  (work, copy before.ghosts)
}

test "a choice outlasts ghosts that were tapped before the search had caught up with it" {
  (chosen, stale_ghosts) = four_fold_sun()
  var work = copy chosen
  for ghost in stale_ghosts { work.accept(ghost) }
  expect cards(work) == ["4-fold kaleidoscope of 9"]
}

test "a completed figure keeps its choice while other things are drawn and erased" {
  var work = four_fold_sun().0
  work.accept_all(work.interpret().ghosts)
  work.draw(Style {}, dash((730.0, 540.0), (1000.0, 700.0)))
  expect cards(work) == ["4-fold kaleidoscope of 9"]
  work.erase([9])
  expect cards(work) == ["4-fold kaleidoscope of 9"]
}

test "once a figure is drawn on or erased from, the search sees its added strokes again" {
  var work = four_fold_sun().0
  work.accept_all(work.interpret().ghosts)
  if each(true, false) {
    work.draw(Style {}, dash((600.0, 395.0), (600.0, 405.0)))
    expect work.completions.is_empty()
  } else {
    // The two rays that are left of the first six couldn't suggest a center by themselves.
    work.erase([1, 2, 3, 4])
    expect work.interpret().grouping.groups.any(group => group.has(7) and group.has(8))
  }
}

test "the ghosts of a figure that has no choice are ordinary strokes at once" {
  var work = work_of(unfinished_sun())
  work.accept_all(work.interpret().ghosts)
  expect work.completions.is_empty() and cards(work) == ["8-fold kaleidoscope of 9"]
}

test "a heart that's drawn on one wing joins the butterfly with its ghost" {
  strokes = sketch(0, 0.0, hand => {
    hand.draw_both(middle_pose, Style {}, [(20, 0), (150, -90), (120, 30)])
    doodles.heart(edit hand, Pose { x: 720.0, y: 380.0, scale: 0.45 })
  })

  var work = work_of(lines_of(strokes))
  press(edit work, 0, "Mirror")
  expect cards(work) == ["Mirror of 2", "Mirror of 1"]
  work.accept_all(work.interpret().ghosts)
  expect cards(work) == ["Mirror of 4"]
}

test "a heart whose spot was completed can be left as drawn, and then chosen again" {
  var work = work_of(lines_of(draw_subject(:spotted_heart, 0)))
  press(edit work, 0, "Mirror")
  work.accept_all(work.interpret().ghosts)
  for label in ["Leave as drawn", "Mirror"] {
    press(edit work, 0, label)
    expect cards(work) == ["Mirror of 3"]
    expect work.interpret().grouping.groups[0].is_left_as_drawn == (label == "Leave as drawn")
  }
}
