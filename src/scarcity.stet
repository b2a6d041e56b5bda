// Works out what the skills really compete for. A piece is scarce if it has fewer uses left than
// contenders. Any other piece is theirs for the taking, as a skill's own pieces are.
import ./problem { Remainder }

pub type Scarcity {
  pub readonly wants: List<Size>,  // for each skill, how many scarce pieces would complete it
  pieces: List<List<Size>>,        // for each skill, the scarce pieces that it may compete for
  uses_left: List<Int>,            // for each piece, as in Remainder
}

pub fn Scarcity.new(remainder: Remainder) -> Scarcity {
  var wants = copy remainder.needs_left, pieces = List.filled(wants.size, List<Size>())
  for piece, contenders in remainder.contenders {
    for skill in contenders {
      if remainder.uses_left[piece] < contenders.size {
        pieces[skill].push(piece)
      } else if wants[skill] > 0 {
        wants[skill] -= 1
      }
    }
  }

  Scarcity { wants, pieces, uses_left: remainder.uses_left }
}

// Puts first the skills that want the fewest scarce pieces.
pub fn Scarcity.in_order(self, skills: [Size]) -> List<Size> {
  skills.sorted_by(skill => @wants[skill])
}

// Returns how many of the skills could be completed if each could use all of their scarce pieces.
// No allocation completes more, and where they do share them all, the first so many `in_order` can
// be completed. Taking the pieces with the most uses left never spoils that (Gale and Ryser).
pub fn Scarcity.most_if_pooled(self, skills: [Size]) -> Int {
  pooled = Set.of(skills.flat_map(skill => @pieces[skill]))
  var left = Heap.of(pooled.map(piece => @uses_left[piece]), is_more)
  for completed, skill in @in_order(skills) {
    var taken = List<Int>()
    for _ in 0..@wants[skill] {
      use_count = left.pop(is_more) else return completed
      if use_count == 0 { return completed }
      taken.push(use_count)
    }

    for use_count in taken { left.push(use_count - 1, is_more) }
  }

  skills.size
}

fn is_more(first: Int, second: Int) -> Bool { first > second }
