// Divides the frames into the moves that an animator would plan, from one key drawing to the next.
import ./lesson { Frame }

// The numbers are positions in the frames. Each move begins on the frame that ends the one before.
// `top` is the highest frame of a flight that goes up and comes down.
pub data Move { first: Int, last: Int, is_roll: Bool, top: Int? }

pub fn moves_in(frames: [Frame]) -> List<Move> {
  var moves = List<Move>(), first = 0
  for at in 1..frames.size {
    if not is_end_of_move(frames, at) { continue }

    is_roll = rolls_into(frames, at)
    top = if is_roll { none } else { top_between(frames, first, at) }
    moves.push(Move { first, last: at, is_roll, top })
    first = at
  }

  moves
}

// The positions of the key drawings, in order.
pub fn keys_of(moves: [Move]) -> List<Int> {
  var keys: List<Int> = [0]
  for move in moves {
    if move.top is some(top) { keys.push(top) }
    keys.push(move.last)
  }

  keys
}

// Either end of the animation, a contact, or where a roll begins or ends.
pub fn is_end_of_move(frames: [Frame], at: Int) -> Bool {
  at == 0
    or at == frames.size - 1
    or frames[at].motion.touch is :impact(_)
    or rolls_into(frames, at) != rolls_into(frames, at + 1)
}

fn rolls_into(frames: [Frame], at: Int) -> Bool {
  match (frames[at - 1].motion.touch, frames[at].motion.touch) {
    (:roll(_), :roll(_)) | (:roll(_), :impact(_)) | (:impact(_), :roll(_)) => true
    else => false
  }
}

fn top_between(frames: [Frame], first: Int, last: Int) -> Int? {
  top = first + try frames[first..last + 1].find_max_by(frame => frame.motion.center.y)
  if first < top < last { top } else { none }
}
