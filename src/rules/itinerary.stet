// Chooses among the loads that one truck's papers could be. Choosing receipt by receipt isn't
// enough: if a watch is slow, one lost load would put all of the day's later pairs out of step.
import ./travel { Load }

// `left_again` means that the truck has another ticket between this load's two papers.
pub data Candidate { load: Load, left_again: Bool }

// Each oddity raises as much doubt as a drive that is this far off the usual time.
const oddity = 20m

fn Candidate.doubt(self) -> Duration {
  var doubt = @load.off_usual_time()
  if @load.paired_by is :misread_plate { doubt += oddity }
  if @left_again { doubt += oddity }
  doubt
}

data Fit { loads: Int = 0, doubt: Duration = 0s }

fn Fit.is_better_than(self, other: Fit) -> Bool {
  @loads > other.loads or (@loads == other.loads and @doubt < other.doubt)
}

fn Fit.plus(self, candidate: Candidate) -> Fit {
  Fit { loads: @loads + 1, doubt: @doubt + candidate.doubt() }
}

// The best choice among the first few candidates. If it takes the last of them, `before` is how
// many end before that one starts.
data Choice { fit: Fit = Fit {}, before: Size? = none }

// Returns the loads that fit best without overlapping, by weighted interval scheduling. Two loads
// that share a paper overlap at its time, so no paper is chosen twice.
pub fn likeliest(take candidates: List<Candidate>) -> List<Load> {
  claim every load in result { (old candidates).any(candidate => candidate.load == load) }

  candidates.sort_by(candidate => candidate.load.trip().ends_at)
  trips = candidates.map(candidate => candidate.load.trip())

  var best: List<Choice> = [Choice {}]
  for at, trip in trips {
    before = trips.partition_point(earlier => earlier.ends_at < trip.starts_at)
    taken = Choice { fit: best[before].fit.plus(candidates[at]), before }
    skipped = Choice { fit: best[at].fit }
    best.push(if taken.fit.is_better_than(skipped.fit) { taken } else { skipped })
  }

  var chosen = List<Load>(), left = candidates.size
  while left > 0 {
    if best[left].before is some(before) {
      chosen.push(candidates[left - 1].load)
      left = before
    } else {
      left -= 1
    }
  }

  chosen.reverse()
  chosen
}
