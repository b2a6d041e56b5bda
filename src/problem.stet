// What an allocation has to work with. Skills and pieces are known by their positions.

pub type MaxUses = Int where it >= 1, "has to be 1 or more"

pub data Problem {
  needs: List<Size>,        // for each skill, how many pieces it needs
  filed: List<List<Size>>,  // for each piece, the skills that it was filed under
  max_uses: MaxUses,        // how many skills one piece may serve
}

// `piece` was filed under `taker`, but serves `holder` and not it.
pub data Rivalry { taker: Size, piece: Size, holder: Size }
