// The strokes that the search has to work with. It knows each by its position in the drawing. One
// that's too long to even is never free.
import ./drawing { Stroke }
import ./outline { Outline }

pub type Pool {
  pub readonly outlines: List<Outline>,
  lookalikes: List<List<Int>>,
  is_taken: List<Bool>,
}
  claim @is_taken.size == @outlines.size
  claim every stroke, others in @lookalikes {
    every other in others { other != stroke and 0 <= other < @outlines.size }
  }

pub fn Pool.new(strokes: [Stroke]) -> Pool {
  claim result.outlines.size == strokes.size

  // A loop's samples depend on where it was begun, which would skew the mirror between exact
  // copies.
  var outlines = List<Outline>()
  for stroke in strokes {
    outline = Outline(stroke.points)
    is_backward = outlines.any(earlier => outline.is_reverse_of(earlier))
    outlines.push(if is_backward { Outline(stroke.points.reversed()) } else { outline })
  }

  lookalikes = List.filled_by(strokes.size, i => find_lookalikes(outlines, i))
  Pool { outlines, lookalikes, is_taken: strokes.map(stroke => stroke.is_too_long()) }
}

fn find_lookalikes(outlines: [Outline], stroke: Int) -> List<Int> {
  claim every other in result { other != stroke and 0 <= other < outlines.size }

  ours = outlines[stroke]
  List
    .filled_by(outlines.size, i => i)
    .filter(other => other != stroke and ours.resembles(outlines[other]))
    .sorted_by(other => (ours.middle - outlines[other].middle).length_squared().ordered_bits())
}

pub fn Pool.is_free(self, stroke: Int) -> Bool { not @is_taken[stroke] }

// Whether there's such a stroke, and it's free.
pub spec fn Pool.has(self, stroke: Int) -> Bool {
  0 <= stroke < @is_taken.size and not @is_taken[stroke]
}

pub fn Pool.free_strokes(self) -> List<Int> {
  claim result.all_distinct(stroke => stroke)
  claim every stroke in result { @has(stroke) }

  List.filled_by(@outlines.size, i => i).filter(stroke => @is_free(stroke))
}

// Returns the free strokes that could be copies of this one, with the nearest first.
pub fn Pool.lookalikes_of(self, stroke: Int) -> List<Int> {
  claim every other in result { other != stroke and @has(other) }

  @lookalikes[stroke].filter(other => @is_free(other))
}

// Returns the lookalikes that are close enough to be part of the same figure, with the nearest
// first.
pub fn Pool.neighbors_like(self, stroke: Int) -> List<Int> {
  ours = @outlines[stroke]
  @lookalikes[stroke].filter(other => ours.gap(@outlines[other]) <= ours.extent() + 40.0)
}

pub fn Pool.take_out(edit self, strokes: [Int]) {
  claim identical(@outlines, old @outlines)
  claim every it: Int { @has(it) == ((old self).has(it) and not strokes.has(it)) }

  for stroke in strokes { @is_taken[stroke] = true }
}

pub fn Pool.put_back(edit self, strokes: [Int]) {
  claim identical(@outlines, old @outlines)
  claim every it: Int { @has(it) == ((old self).has(it) or strokes.has(it)) }

  for stroke in strokes { @is_taken[stroke] = false }
}
