// One copy of a line may reach its corner sooner than another does. Averaging them point for point
// would blunt the corner, so their points are first matched up by dynamic time warping.
import ./curve { Point, middle, pick, resample }

// A point is matched with one that's at most this share of the line away.
const widest_lag = 0.15

// Lines with more points than this are matched roughly first, and then only near that match, so
// that the work grows no faster than their length.
const rough_count = 600

// Returns points along `line` that match the reference's one for one, from end to end.
pub fn follow(line: [Point], reference: [Point]) -> List<Point> {
  require line.size == reference.size, line.size >= 2

  pick(line, smoothed(match_up(line, reference)))
}

// Each step along the reference goes this many half steps along the line. None stalls or leaps, so
// the points that come out still trace all of the line.
const paces = [2, 1, 3, 4]

// Returns, for each of the reference's points, a position along the line.
fn match_up(line: [Point], reference: [Point]) -> List<F64> {
  halves = List.filled_by(2 * line.size - 1, i => line[i / 2].mix(line[(i + 1) / 2], 0.5))
  offset = middle(line) - middle(reference)
  lag = (widest_lag * F64(min(halves.size, 2 * rough_count - 1))).to_int_clamped(2, halves.size)
  expected = match_roughly(line, reference)

  // For each of the reference's points, only the half steps from `firsts[i]` onward are tried.
  var firsts: List<Int> = [0], costs: List<F64> = [0.0]
  var paces_taken: List<List<u8>> = [[]]
  for i in 1..reference.size {
    (first, end) = (max(expected[i] - lag, 1), min(expected[i] + lag, halves.size))
    var next_costs = List.filled(end - first, F64.infinity())
    var taken = List.filled(end - first, u8(2))
    for j in first..end {
      for pace in paces {
        cost = costs.get(j - pace - firsts[i - 1]) else continue
        if cost < next_costs[j - first] {
          (next_costs[j - first], taken[j - first]) = (cost, u8(pace))
        }
      }

      // Where the lines are heading says more about a corner than where they are.
      heading = halves[j] - halves[max(j - 2, 0)] - (reference[i] - reference[i - 1])
      next_costs[j - first] += (halves[j] - offset - reference[i]).length_squared()
        + heading.length_squared() * F64(reference.size * reference.size) / 60.0
    }

    costs = next_costs
    firsts.push(first)
    paces_taken.push(taken)
  }

  var positions = List.filled(reference.size, 0.0), j = halves.size - 1
  for i in reverse 1..reference.size {
    positions[i] = F64(j) / 2.0
    j -= Int(paces_taken[i][j - firsts[i]])
  }

  positions
}

// Returns, for each of the reference's points, the half step along the line to look around.
fn match_roughly(line: [Point], reference: [Point]) -> List<Int> {
  if reference.size <= rough_count { return List.filled_by(reference.size, i => 2 * i) }

  rough = match_up(resample(line, rough_count), resample(reference, rough_count))
  scale = F64(reference.size - 1) / F64(rough_count - 1)
  List.filled_by(reference.size, i => {
    position = scale * rough[i * (rough_count - 1) / (reference.size - 1)]
    (2.0 * position).to_int_clamped(0, 2 * line.size)
  })
}

// The paces jump about, which would show as ripples in an average.
fn smoothed(positions: [F64]) -> List<F64> {
  List.filled_by(positions.size, i => {
    reach = min(min(i, positions.size - 1 - i), 2)
    positions[i - reach..i + reach + 1].sum() / F64(2 * reach + 1)
  })
}
