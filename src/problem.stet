// What an allocation has to work with. Skills and pieces are known by their positions.

pub type MaxUses = Int where it >= 1, "has to be 1 or more"

pub data Problem {
  needs: List<Size>,                     // for each skill, how many pieces it needs
  filed: List<List<Size>>,               // for each piece, the skills that it was filed under
  max_uses: MaxUses,                     // how many skills one piece may serve
  signed: Map<Size, Set<Size>> = Map(),  // for each signed piece, the skills that it has to serve
}

// What the sign-offs leave to be allocated.
pub data Remainder {
  needs_left: List<Size>,        // for each skill, how many pieces it needs besides its signed ones
  uses_left: List<Int>,          // for each piece, how many more skills it may serve
  contenders: List<List<Size>>,  // for each piece, the skills that may compete for those uses
}

// All of the skills, in the list's order.
pub fn Problem.skills(self) -> List<Size> { List.filled_by(@needs.size, skill => skill) }

pub fn Problem.signed_for(self, piece: Size) -> List<Size> {
  if @signed.get(piece) is some(skills) { skills.keys() } else { [] }
}

pub fn Problem.is_signed(self, piece: Size, skill: Size) -> Bool {
  @signed.get(piece) is some(skills) and skills.has(skill)
}

// How many more skills the piece may serve, besides those that it's signed for.
pub fn Problem.uses_left(self, piece: Size) -> Int { @max_uses - @signed_for(piece).size }

// The skills that may compete for those uses.
pub fn Problem.contenders(self, piece: Size) -> List<Size> {
  @filed[piece].filter(skill => not @is_signed(piece, skill))
}

pub fn Problem.remainder(self) -> Remainder {
  var needs_left = @needs
  for _, skills in @signed {
    for skill in skills { needs_left[skill] -= 1 }
  }

  Remainder {
    needs_left,
    uses_left: List.filled_by(@filed.size, piece => @uses_left(piece)),
    contenders: List.filled_by(@filed.size, piece => @contenders(piece)),
  }
}

// `piece` was filed under `taker`, but serves `holder` and not it. It isn't signed for `holder`.
pub data Rivalry { taker: Size, piece: Size, holder: Size }
