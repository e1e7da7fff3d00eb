import ./lesson
import ./samples { half_second_up }
import ./scene_file

fn moves_of(text: Str) -> List<Move> {
  moves_in(lesson.work_out(scene_file.parse(text), half_second_up))
}

test "the keys are the contacts and the tops of the arcs" {
  moves = moves_of("floor 0 0 900 0\nball 0.25\nland 60\nland 120\nland 150")
  expect keys_of(moves).first_items(6) == [0, 12, 18, 24, 27, 30]
  expect moves.find_where(move => move.kind == :roll) == moves.size - 1
}

test "on twos, the key at the top of an arc is its highest drawing" {
  moves = moves_of("on twos\nfloor 0 0 900 0\nland 60\nland 120 frame 28")
  expect moves[1].drawings == [12, 14, 16, 18, 20, 22, 24, 26, 27]
  expect keys_of(moves).first_items(4) == [0, 12, 20, 27]
}

test "rolling off a table begins a new move" {
  moves = moves_of("floor 0 0 80 0\nfloor 0 -70 900 -70\nball 0\nland 60")
  expect moves.map(move => move.kind) == [:flight, :roll, :flight, :roll]
}
