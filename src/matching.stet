// Gives pieces to skills one skill at a time, by augmenting paths. A skill may have a piece swapped
// for another to make room, but it never ends up with fewer. So the order in which skills are
// filled is their priority, and any order fills the same, greatest, number of places.
//
// It deals only in the places and uses that the sign-offs leave, so no swap can undo one.
import graph
import ./problem { Remainder, Rivalry }

// `taker` would like `piece`, which another skill would have to give up.
data Request { taker: Size, piece: Size }

// The groups of skills that compete, and just enough rivalries to show why each is one group.
pub data Competition { groups: List<List<Size>>, rivalries: List<Rivalry> }

pub type Matching {
  pub readonly needs_left: List<Size>,    // for each skill, as in Remainder
  pub readonly served: List<List<Size>>,  // for each piece, the skills that it serves
  pub readonly given: List<Size>,         // for each skill, how many pieces it has
  pub readonly steps: Int = 0,            // how many times a piece has been looked at
  candidates: List<List<Size>>,           // for each skill, the pieces that it may compete for
  uses_left: List<Int>,                   // for each piece, as in Remainder
  // Each call of `find_room` marks what it reaches with a new number, so nothing has to be cleared.
  mark: Int = 0,
  skill_marks: List<Int>,
  piece_marks: List<Int>,
  requests: List<Request>,  // for each marked skill, what it was asked to give up
}

// A skill that lacks fewer pieces than this is quicker to serve with one search for each.
const worth_a_sweep = 8

// Starts with nothing given.
pub fn Matching.new(remainder: Remainder) -> Matching {
  skill_count = remainder.needs_left.size
  piece_count = remainder.uses_left.size
  var candidates = List.filled(skill_count, List<Size>())
  for piece, skills in remainder.contenders {
    for skill in skills { candidates[skill].push(piece) }
  }

  // Trying the least shared pieces first avoids most swaps, and most reuse.
  for edit pieces in candidates { pieces.sort_by(piece => remainder.contenders[piece].size) }

  Matching {
    needs_left: remainder.needs_left,
    served: List.filled(piece_count, List<Size>()),
    given: List.filled(skill_count, 0),
    candidates,
    uses_left: remainder.uses_left,
    skill_marks: List.filled(skill_count, 0),
    piece_marks: List.filled(piece_count, 0),
    requests: List.filled(skill_count, Request { taker: 0, piece: 0 }),
  }
}

pub fn Matching.is_met(self, skill: Size) -> Bool { @given[skill] == @needs_left[skill] }

// Gives the skill as much of its need as it can have without any other skill losing out.
pub fn Matching.fill(edit self, skill: Size) {
  @steps += 1
  for piece in @candidates[skill] {
    if @given[skill] == @needs_left[skill] { return }
    @steps += 1
    if @is_spare(piece, skill) {
      @served[piece].push(skill)
      @given[skill] += 1
    }
  }

  if @needs_left[skill] - @given[skill] >= worth_a_sweep { @make_single_swaps(skill) }
  while not @is_met(skill) {
    last = @find_room(skill) else return
    @pass_along(last, skill)
  }
}

// Takes each piece whose holder can have a spare one instead. `find_room` would make the same
// swaps, but would start from the top for each, which is slow when a skill lacks thousands.
fn Matching.make_single_swaps(edit self, skill: Size) {
  // For each holder, how many of its candidates are no use to it. No swap changes that.
  var passed = Map<Size, Size>()
  for piece in copy @candidates[skill] {
    if @is_met(skill) { return }
    @steps += 1
    if @served[piece].has(skill) { continue }

    for holder in copy @served[piece] {
      edit next = passed.get_or_insert(holder, 0)
      while next < @candidates[holder].size and not @is_spare(@candidates[holder][next], holder) {
        @steps += 1
        next += 1
      }

      spare = @candidates[holder].get(next) else continue
      @requests[holder] = Request { taker: skill, piece }
      @pass_along(Request { taker: holder, piece: spare }, skill)
      break
    }
  }
}

// Whether the skill could be given this candidate with no swap.
fn Matching.is_spare(self, piece: Size, skill: Size) -> Bool {
  @served[piece].size < @uses_left[piece] and not @served[piece].has(skill)
}

// Takes back all of the skill's pieces.
pub fn Matching.release(edit self, skill: Size) {
  @steps += @candidates[skill].size
  for piece in @candidates[skill] { @served[piece].retain(other => other != skill) }
  @given[skill] = 0
}

// Searches breadth first for a chain of swaps that would free a piece for `start`. Returns the
// chain's last request, which is for a piece that has a use to spare.
fn Matching.find_room(edit self, start: Size) -> Request? {
  @mark += 1
  @skill_marks[start] = @mark
  var queue: List<Size> = [start], next = 0
  while next < queue.size {
    taker = queue[next]
    next += 1
    for piece in @candidates[taker] {
      @steps += 1
      if @piece_marks[piece] == @mark or @served[piece].has(taker) { continue }
      if @served[piece].size < @uses_left[piece] { return Request { taker, piece } }

      @piece_marks[piece] = @mark
      for holder in @served[piece] {
        if @skill_marks[holder] == @mark { continue }
        @skill_marks[holder] = @mark
        @requests[holder] = Request { taker, piece }
        queue.push(holder)
      }
    }
  }

  none
}

// Grants each request in the chain that was just found, from its end back to `start`.
fn Matching.pass_along(edit self, last: Request, start: Size) {
  var request = last
  loop {
    taker = request.taker
    @served[request.piece].push(taker)
    if taker == start { break }

    request = @requests[taker]
    @served[request.piece].retain(holder => holder != taker)
  }

  @given[start] += 1
}

// Groups each short skill among `filled` with the skills that hold pieces it could use, and with
// those that hold pieces they could use, and so on. No skill in a group can gain a piece unless
// another in that group loses one, and what one group does makes no difference to the others.
//
// Each of `filled` must have been filled, with nothing released since.
pub fn Matching.competition(edit self, filled: [Size]) -> Competition {
  var reached = filled.filter(skill => not @is_met(skill))
  var positions = Map<Size, Size>(), rivals = graph.UnionFind.new(), next = 0
  var rivalries = List<Rivalry>()
  for position, skill in reached { positions[skill] = position }

  while next < reached.size {
    skill = reached[next]
    for piece in @candidates[skill] {
      if @served[piece].has(skill) { continue }
      @steps += @served[piece].size
      for holder in @served[piece] {
        position = positions.get_or_insert(holder, reached.size)
        if position == reached.size { reached.push(holder) }
        if rivals.union(next, position) { rivalries.push(Rivalry { taker: skill, piece, holder }) }
      }
    }

    next += 1
  }

  var groups = Map<Size, List<Size>>()
  for skill in reached.sorted() {
    groups.get_or_insert(rivals.find(positions[skill]), []).push(skill)
  }

  Competition { groups: groups.values(), rivalries }
}
