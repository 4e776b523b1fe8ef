// Figures that several modules' tests look for.
import ./drawing { Drawing, Stroke, Style }
import ./hand { Hand, Pose, Route }

pub const middle_pose = Pose { x: 600.0, y: 400.0 }

// Returns the strokes that `steps` draws.
pub fn sketch(seed: Int, shakiness: F64, steps: fn(edit Hand)) -> List<Stroke> {
  var hand = Hand(:wide, seed, shakiness: shakiness)
  steps(edit hand)
  copy hand.drawing.strokes
}

// Returns a stroke that follows each route exactly, around the middle of the paper.
pub fn traced(routes: [Route]) -> List<Stroke> {
  sketch(0, 0.0, hand => for route in routes { hand.draw(middle_pose, Style {}, route) })
}

pub fn drawing_of(strokes: [Stroke]) -> Drawing {
  var drawing = Drawing(:wide)
  for stroke in strokes { drawing.add(stroke.style, stroke.points) }
  drawing
}
