import random

const first_frame = -5
const frame_count = 40

// The number on each frame of a stretch that has all of these tests' steps.
fn values(line: Timeline<Int>) -> List<Int> {
  List.filled_by(frame_count, at => line.at(first_frame + at))
}

// A timeline, and the same numbers worked out frame by frame.
fn random_line(edit rng: random.Rng) -> (Timeline<Int>, List<Int>) {
  base = [0, 0, 2][rng.below(3)]
  var line = Timeline.always(base), numbers = List.filled(frame_count, base)
  for _ in 0..rng.below(12) {
    (frame, delay, value) = (rng.below(20), rng.below(7) - 3, rng.below(4))
    line = line.merged(Timeline.only(frame, value).delayed(delay))
    at = frame + delay - first_frame
    numbers[at] = max(numbers[at], value)
  }

  (line, numbers)
}

fn highest_of(rows: [List<Int>]) -> List<Int> {
  List.filled_by(frame_count, at => rows.map(row => row[at]).max() else 0)
}

test "a timeline has the highest number that was put on each frame" {
  var rng = random.new(each(0..200))
  (line, numbers) = random_line(edit rng)
  expect values(line) == numbers and numbers.max() == line.highest()
}

test "a run of frames with one number takes one step" {
  var line = Timeline.always(0)
  for frame in [3, 1, 2, 5, 4] { line = line.merged(Timeline.only(frame, 7)) }
  expect line.steps == [Step { until: 0, value: 0 }, Step { until: 5, value: 7 }]
}

test "each run offers the frame that's nearest to a goal" {
  var line = Timeline.always(0)
  for frame in [2, 3, 4, 8, 9] { line = line.merged(Timeline.only(frame, 1)) }
  expect [0, 3, 6, 20].map(goal => line.frames_nearest(goal)) == [[2, 8], [3, 8], [4, 8], [4, 9]]
}

test "spreading and gathering merge the same timelines as a plain loop" {
  var rng = random.new(each(0..200))
  size = rng.below(24)
  pairs = List.filled_by(size, _ => random_line(edit rng))
  (lines, rows) = (pairs.map(pair => copy pair.0), pairs.map(pair => copy pair.1))
  spans = List.filled_by(size, _ => {
    first = rng.below(size + 1)
    Span { first, end: first + rng.below(size + 1 - first) }
  })

  expect gather(copy lines, spans).map(values)
    == spans.map(span => highest_of(rows[span.first..span.end]))
  expect spread(lines, spans, size).map(values) == List.filled_by(size, position => {
    sources =
      List.filled_by(size, at => at).filter(at => spans[at].first <= position < spans[at].end)
    highest_of(sources.map(at => copy rows[at]))
  })
}
