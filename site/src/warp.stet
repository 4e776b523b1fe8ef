// One copy of a line may reach its corner sooner than another does. Averaging them point for point
// would blunt the corner, so their points are first matched up by dynamic time warping.
import ./curve { Point, middle }

// A point is matched with one that's at most this share of the line away.
const widest_lag = 0.15

// Returns points along `line` that match the guide's one for one, from end to end.
pub fn follow(line: [Point], guide: [Point]) -> List<Point> {
  require line.size == guide.size, line.size >= 2

  positions = smoothed(match_up(line, guide))
  positions.map(position => {
    i = position.floor().to_int_clamped(0, line.size - 2)
    line[i].mix(line[i + 1], position - F64(i))
  })
}

// Each step along the guide goes this many half steps along the line. None stalls or leaps, so the
// points that come out still trace all of the line.
const paces = [2, 1, 3, 4]

// Returns, for each of the guide's points, a position along the line.
fn match_up(line: [Point], guide: [Point]) -> List<F64> {
  halves = List.filled_by(2 * line.size - 1, i => line[i / 2].mix(line[(i + 1) / 2], 0.5))
  offset = middle(line) - middle(guide)
  lag = (widest_lag * F64(halves.size)).to_int_clamped(2, halves.size)
  var costs = List.filled(halves.size, F64.infinity())
  costs[0] = 0.0
  var paces_taken: List<List<u8>> = [[]]
  for i in 1..guide.size {
    var next_costs = List.filled(halves.size, F64.infinity())
    var taken = List.filled(halves.size, u8(2))
    for j in max(2 * i - lag, 1)..min(2 * i + lag, halves.size) {
      for pace in paces {
        if pace <= j and costs[j - pace] < next_costs[j] {
          (next_costs[j], taken[j]) = (costs[j - pace], u8(pace))
        }
      }

      // Where the lines are heading says more about a corner than where they are.
      heading = halves[j] - halves[max(j - 2, 0)] - (guide[i] - guide[i - 1])
      next_costs[j] += (halves[j] - offset - guide[i]).length_squared()
        + heading.length_squared() * F64(guide.size * guide.size) / 60.0
    }

    costs = next_costs
    paces_taken.push(taken)
  }

  var positions = List.filled(guide.size, 0.0), j = halves.size - 1
  for i in reverse 1..guide.size {
    positions[i] = F64(j) / 2.0
    j -= Int(paces_taken[i][j])
  }

  positions
}

// The paces jump about, which would show as ripples in an average.
fn smoothed(positions: [F64]) -> List<F64> {
  List.filled_by(positions.size, i => {
    reach = min(min(i, positions.size - 1 - i), 2)
    positions[i - reach..i + reach + 1].sum() / F64(2 * reach + 1)
  })
}
