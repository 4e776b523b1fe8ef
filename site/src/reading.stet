// All that the page makes of a drawing.
import ./drawing { Drawing, Stroke }
import ./ghosts { Ghost, find_ghosts }
import ./grouping { Group, Grouping, Move }
import ./search { Finding, search }
import ./shape { shared_shape }
import ./wishes { Wish }

pub data Reading { grouping: Grouping = Grouping(), ghosts: List<Ghost> = [] }

pub fn interpret(drawing: Drawing, wishes: [Wish] = []) -> Reading {
  var grouping = Grouping()

  // In the order that they were drawn, the groups keep their places as the drawing grows.
  for finding in search(drawing.strokes, wishes: wishes)
      .sorted_by(it => it.guess.strokes.min() else 0) {
    if not grouping.add(group_of(drawing.strokes, finding)) {
      panic("the search used a stroke twice")
    }
  }

  Reading { grouping, ghosts: find_ghosts(drawing, grouping) }
}

fn group_of(strokes: [Stroke], finding: Finding) -> Group {
  symmetry = finding.guess.symmetry
  var moves = List<Move>()
  for number, family in finding.guess.families {
    shape = shared_shape(strokes, symmetry, family)
    for member in family.members {
      moves.push(shape.move_for(strokes[member.stroke], symmetry, member.motion, number))
    }
  }

  Group {
    symmetry,
    moves,
    closeness: finding.guess.closeness(),
    kinds: finding.kinds,
    is_resting: finding.is_resting,
  }
}
