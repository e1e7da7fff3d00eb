// Divides the frames into the moves that an animator would plan, from one key drawing to the next.
import ./lesson { Frame, Lesson }

// A run is of touches that come less than a frame apart.
pub type Kind = flight | roll | run

// The numbers are positions in the frames. Each move begins on the frame that ends the one before.
// `top` is the highest frame of a flight that goes up and comes down, and `top_drawing` is the
// highest of its drawings. Those include both ends, unless the animation's last frame is a held
// one.
pub data Move {
  first: Int,
  last: Int,
  kind: Kind,
  top: Int?,
  drawings: List<Int>,
  top_drawing: Int?,
}

pub fn Move.last_drawing(self) -> Int { @drawings[@drawings.size - 1] }

// The positions of its key drawings, in order: its two ends, and its top if it has one.
pub fn Move.keys(self) -> List<Int> {
  match @top_drawing {
    some(top) => [@first, top, @last_drawing()]
    none => [@first, @last_drawing()]
  }
}

pub fn moves_in(lesson: Lesson) -> List<Move> {
  frames = lesson.frames
  var moves = List<Move>(), first = 0
  for at in 1..frames.size {
    if not is_end_of_move(frames, at) { continue }

    kind = kind_of(frames, at)
    span = List.filled_by(at - first + 1, step => first + step)
    drawings = span.filter(frame => lesson.shown[frame] == frame)
    top = if kind == :flight { top_among(frames, span) } else { none }
    top_drawing = if kind == :flight { top_among(frames, drawings) } else { none }
    moves.push(Move { first, last: at, kind, top, drawings, top_drawing })
    first = at
  }

  moves
}

// The keys of all of the moves, in order. One that's between two moves is listed once.
pub fn keys_of(moves: [Move]) -> List<Int> {
  var keys: List<Int> = [0]
  for move in moves { keys.extend(move.keys()[1..]) }
  keys
}

// Either end of the animation, a contact, or where a roll begins or ends.
pub fn is_end_of_move(frames: [Frame], at: Int) -> Bool {
  at == 0
    or at == frames.size - 1
    or frames[at].motion.touch is :impact(_)
    or rolls_into(frames, at) != rolls_into(frames, at + 1)
}

fn kind_of(frames: [Frame], last: Int) -> Kind {
  if frames[last - 1].motion.touch is :air(:run) { return :run }
  if rolls_into(frames, last) { :roll } else { :flight }
}

fn rolls_into(frames: [Frame], at: Int) -> Bool {
  match (frames[at - 1].motion.touch, frames[at].motion.touch) {
    (:roll(_), :roll(_)) | (:roll(_), :impact(_)) | (:impact(_), :roll(_)) => true
    else => false
  }
}

// The position whose frame is highest, unless that's the first or the last.
fn top_among(frames: [Frame], positions: [Int]) -> Int? {
  index = try positions.find_max_by(at => frames[at].motion.center.y)
  if 0 < index < positions.size - 1 { positions[index] } else { none }
}
