// Works out whether a new stroke traces a ghost of one of the person's own objects.
import ./drawing { Stroke }
import ./ghosts { Ghost, partner_room, stranger_room }
import ./guess { pair_up }
import ./objects { OwnObject }
import ./outline { Outline }
import ./pool { Pool }
import ./reading { Reading }
import ./symmetry { Motion, Symmetry }

// `motion` carries `model` onto the new stroke.
data Partner { model: Stroke, motion: Motion }

// Returns the ghost that the stroke traces, or the one that it follows most closely if there are
// several. `sheet` has the strokes that were there before it.
pub fn traced_ghost(
  stroke: Stroke,
  sheet: [Stroke],
  objects: [OwnObject],
  shown: Reading,
) -> Ghost? {
  claim if result is some(traced) {
    any ghost in shown.ghosts {
      identical(ghost, traced)
        and (any object in objects { may_trace(stroke, ghost, object, sheet) })
    }
  }

  objects.flat_map(object => traced_in(object, stroke, sheet, shown)).min_by(ghost => {
    Outline(ghost.points).offset_from(Outline(stroke.points), stranger_room).ordered_bits()
  })
}

// Whether the stroke is in the place of this ghost of the object's, and has a partner once it's
// given to the object.
pub spec fn may_trace(stroke: Stroke, ghost: Ghost, object: OwnObject, sheet: [Stroke]) -> Bool {
  not object.is_left_as_drawn
    and object.strokes.has(ghost.source.id)
    and Outline(ghost.points).lies_on(Outline(stroke.points), stranger_room)
    and not partners_of(stroke, object, sheet).is_empty()
}

fn traced_in(object: OwnObject, stroke: Stroke, sheet: [Stroke], shown: Reading) -> List<Ghost> {
  claim every traced in result {
    may_trace(stroke, traced, object, sheet)
      and (any ghost in shown.ghosts { identical(ghost, traced) })
  }

  if object.is_left_as_drawn { return [] }
  line = Outline(stroke.points)
  near = shown.ghosts.filter(ghost => {
    object.strokes.has(ghost.source.id) and Outline(ghost.points).lies_on(line, stranger_room)
  })

  // Most strokes are near no ghost, and the rest of this is slow on a crowded sheet.
  if near.is_empty() { return [] }
  partners = partners_of(stroke, object, sheet)
  if partners.is_empty() { return [] }
  prove every ghost in near { may_trace(stroke, ghost, object, sheet) }
  prove every ghost in near {
    any it in shown.ghosts { identical(it, ghost) }
  }

  evened = shown.grouping.picture(sheet, 100)
  offsets = (sheet + evened).map(other => Outline(other.points).offset_from(line, stranger_room))
  nearest_stroke = offsets.min() else F64.infinity()
  outsiders = evened.filter(it => not object.strokes.has(it.id)).map(it => Outline(it.points))
  near.filter(ghost => {
    place = Outline(ghost.points)
    gap = place.offset_from(line, stranger_room)

    // A ghost is still shown under a stroke that has filled it, until the search has caught up.
    is_second_line =
      nearest_stroke <= gap or outsiders.any(other => place.lies_on(other, partner_room))

    // A close trace is a copy of the model, even if an earlier lookalike takes it for a partner.
    is_partner =
      gap < partner_room or partners.any(it => it.leads_to(ghost, object.symmetry, shown))
    is_partner and not is_second_line
  })
}

// Returns the partners that the stroke would have if it were given to the object.
fn partners_of(stroke: Stroke, object: OwnObject, sheet: [Stroke]) -> List<Partner> {
  strokes = object.strokes_among(sheet) + [stroke]
  (kind, last) = (object.symmetry.kind, strokes.size - 1)
  family =
    pair_up(Pool(strokes), object.symmetry).families.first_where(it => it.has(last)) else return []
  ours = family.members.first_where(member => member.stroke == last) else return []
  family.members.filter(member => member.stroke != last).map(member => Partner {
    model: strokes[member.stroke],
    motion: kind.chain(kind.undoing(member.motion), ours.motion),
  })
}

// Whether this is the ghost's model, and the stroke would be evened into the ghost's place. Where
// places are close together, it may be near one ghost and yet belong in the next place.
fn Partner.leads_to(self, ghost: Ghost, symmetry: Symmetry, shown: Reading) -> Bool {
  if @model != ghost.source { return false }
  goal = symmetry.carry(@motion, shown.grouping.show(@model, 100).points)
  Outline(ghost.points).lies_on(Outline(goal), partner_room)
}
