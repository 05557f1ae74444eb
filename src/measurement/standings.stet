// Where a step stands: what it still needs, or else how well its positions agree.
part of runs

// Positions in a row that have no reading.
pub data Gap { first: Position, last: Position }

pub type Standing =
  | complete(scatter: List<F64>)
  | incomplete(gaps: List<Gap>, needs_background: Bool)

pub spec fn is_in_gap(gaps: [Gap], position: Int) -> Bool {
  gaps.any(gap => gap.first <= position <= gap.last)
}

// Whether the gaps are in rising order, and no two could be joined.
pub spec fn are_apart(gaps: [Gap]) -> Bool {
  gaps.all(gap => gap.first <= gap.last)
    and every at in 1..gaps.size { gaps[at - 1].last + 1 < gaps[at].first }
}

// This doesn't visit the missing positions, since a holder may have any number of them.
fn find_gaps(present: [Position], positions: Position) -> List<Gap> {
  proved require present.is_sorted() and present.all(position => position <= positions)

  claim are_apart(result)
  claim every position: Position {
    is_in_gap(result, position) == (position <= positions and not present.has(position))
  }

  var gaps = List<Gap>(), previous = 0
  for position in present {
    if position - 1 > previous { gaps.push(Gap { first: previous + 1, last: position - 1 }) }
    previous = position
  }

  if positions > previous { gaps.push(Gap { first: previous + 1, last: positions }) }
  gaps
}

pub fn Run.standing(self, step: Name) -> Standing {
  claim (result is :complete(_)) == @is_complete(step)
  claim if result is :complete(scatter) {
    @position_moments(step) is some(found)
      and @latest(step, :background) is some(holder)
      and identical(scatter, moments.scatter(found, holder))
  }

  claim if result is :incomplete(gaps, needs_background) {
    needs_background == not @was_read(step, :background)
      and are_apart(gaps)
      and every position: Position {
        is_in_gap(gaps, position)
          == (position <= @positions and not @was_read(step, :position(position)))
      }
  }

  background = @counted(step, :background)
  if background is some(holder) and @position_moments(step) is some(found) {
    return :complete(moments.scatter(found, holder))
  }

  :incomplete(find_gaps(@positions_read(step).sorted(), @positions), background is none)
}
