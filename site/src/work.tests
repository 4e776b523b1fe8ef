import json
import ./doodles
import ./drawing { Stroke }
import ./figures { middle_pose, sketch, star, two_figures }
import ./hand { Pose }
import ./reading { Reading, interpret }

fn work_of(lines: [Points]) -> Work {
  var work = Work.blank(:wide)
  for line in lines { work.draw(Style {}, line) }
  work
}

fn reading_of(work: Work) -> Reading { interpret(work.drawing, wishes: work.wishes) }

// Returns the position of the card that has the most of these strokes.
fn card_about(ids: [StrokeId], reading: Reading) -> Int {
  counts = reading.grouping.groups.map(group => ids.count(id => group.has(id)))
  counts.find(counts.max() else 0) else panic("there are no cards")
}

// Presses a card's button, as `guesses.Card` does.
fn press(edit work: Work, group: Group, rank: Int) {
  work.wish(group, if rank == 0 { :best_guess } else { :rival(group.kinds[rank]) })
}

type Subject = neighbors | sun | flower | spotted_heart | spotted_star

fn draw_subject(subject: Subject, seed: Int) -> List<Stroke> {
  if subject == :neighbors { return two_figures(seed) }
  order = 4 + seed % 9
  count = 3 + seed / 9 % (order - 3)
  sketch(seed, 0.7, hand => match subject {
    :sun => {
      hand.draw(middle_pose, Style {}, doodles.oval(0.0, 0.0, 58.0, 58.0))
      for ray in 0..count {
        pose = Pose { ..middle_pose, degrees: 360.0 * F64(ray) / F64(order) }
        hand.draw(pose, Style {}, [(0, -75), (0, -150)])
      }
    }
    :spotted_heart => {
      doodles.heart(edit hand, middle_pose)
      hand.draw(middle_pose, Style {}, doodles.oval(55.0, -35.0, 12.0, 12.0))
    }
    :spotted_star => {
      hand.draw(middle_pose, Style {}, star(5))
      hand.draw(middle_pose, Style {}, doodles.oval(0.0, -100.0, 9.0, 9.0))
    }
    else => doodles.flower(edit hand, middle_pose, order, count)
  })
}

// Chooses a symmetry on some card, and adds `batch` ghosts at a time, with a reload after each lot.
fn choose_and_complete(subject: Subject, seed: Int, card: Int, ranks: [Int], batch: Int) {
  var work = work_of(draw_subject(subject, seed).map(stroke => stroke.points))
  var reading = reading_of(work)
  if reading.grouping.groups.is_empty() { return }
  var group = copy reading.grouping.groups[card % reading.grouping.groups.size]
  for rank in ranks {
    chosen = copy group.kinds[rank % group.kinds.size]
    press(edit work, group, rank % group.kinds.size)
    for _ in 0..8 {
      reading = reading_of(work)
      index = card_about(group.ids(), reading)
      group = copy reading.grouping.groups[index]
      expect group.symmetry.kind == chosen and group.kinds.has(chosen) and not group.is_resting
      ghosts = reading.ghosts.filter(ghost => ghost.group == index)
      if ghosts.is_empty() { break }
      if batch == 1 {
        work.accept(ghosts[0])
      } else {
        work.accept_all(ghosts[..min(batch, ghosts.size)])
      }

      work = json.try_decode<Work>(json.encode(work)) else panic("the work can't be read back")
    }
  }
}

test "whatever is chosen on any card stays chosen as its ghosts are added, and so does the next" (
  subject: Subject,
  seed: u16,
  card: u8,
  ranks: (u8, u8),
  is_singly: Bool,
) {
  set_time_limit(120s)
  choose_and_complete(
    subject,
    seed,
    card,
    [Int(ranks.0), Int(ranks.1)],
    if is_singly { 1 } else { 99 },
  )
}
