// A number for every frame, which changes at only a few of them. The planner has one for each arc,
// so that it needn't try the arc on each frame in turn. A 0 means that there's nothing on a frame.

// The steps are in order, and `rest` is the number on every frame after the last.
pub type Timeline { steps: List<Step>, rest: Size }

// `value` is the number on the frames after the step before, up to and including `until`.
data Step { until: Int, value: Size }

// The positions in a list from `first` up to, but not including, `end`.
pub data Span { first: Int, end: Int }

pub fn Timeline.always(value: Size) -> Timeline { Timeline { steps: [], rest: value } }

pub fn Timeline.only(frame: Int, value: Size) -> Timeline {
  if value == 0 { return Timeline.always(0) }
  Timeline { steps: [Step { until: frame - 1, value: 0 }, Step { until: frame, value }], rest: 0 }
}

pub fn Timeline.at(self, frame: Int) -> Size {
  @steps.first_where(step => frame <= step.until)?.value else @rest
}

pub fn Timeline.highest(self) -> Size {
  var highest = @rest
  for step in @steps { highest = max(highest, step.value) }
  highest
}

// For each run of frames that has something on it, the one that's nearest to `goal`.
pub fn Timeline.frames_nearest(self, goal: Int) -> List<Int> {
  var frames = List<Int>(), first = Int.min_value()
  for step in @steps {
    if step.until < first { continue }
    if step.value > 0 { frames.push(goal.clamp(first, step.until)) }
    first = step.until + 1
  }

  if @rest > 0 { frames.push(max(goal, first)) }
  frames
}

// The same, but that many frames later.
pub fn Timeline.delayed(self, frames: Int) -> Timeline {
  Timeline { steps: @steps.map(step => Step { ..step, until: step.until + frames }), rest: @rest }
}

// The higher of the two numbers on each frame.
pub fn Timeline.merged(self, other: Timeline) -> Timeline {
  var steps = List<Step>(), mine = 0, theirs = 0
  while mine < @steps.size or theirs < other.steps.size {
    (left, right) = (@step(mine), other.step(theirs))
    until = min(left.until, right.until)
    add_step(edit steps, Step { until, value: max(left.value, right.value) })
    if mine < @steps.size and left.until == until { mine += 1 }
    if theirs < other.steps.size and right.until == until { theirs += 1 }
  }

  Timeline { steps, rest: max(@rest, other.rest) }
}

// Past the last step, there's one that never ends.
fn Timeline.step(self, position: Size) -> Step {
  @steps.get(position) else Step { until: Int.max_value(), value: @rest }
}

fn add_step(edit steps: List<Step>, step: Step) {
  if steps.last() is some(last) and last.value == step.value and last.until <= step.until {
    steps[steps.size - 1] = step
  } else {
    steps.push(step)
  }
}

// Each timeline goes to all of the positions in its span. This merges those that come to each of
// the first `size` positions.
pub fn spread(lines: [Timeline], spans: [Span], size: Size) -> List<Timeline> {
  require spans.size == lines.size

  var merged = List<Timeline>()
  if size > 0 {
    all = List.filled_by(lines.size, at => at)
    spread_to(edit merged, size, lines, spans, all, Timeline.always(0))
  }

  merged
}

// Fills `merged` up to `end`, from `shared` and the timelines that `sources` picks out. One whose
// span covers that whole part is merged just once, and the others are tried on each half.
fn spread_to(
  edit merged: List<Timeline>,
  end: Int,
  lines: [Timeline],
  spans: [Span],
  sources: [Int],
  take shared: Timeline,
) {
  first = merged.size
  var partial = List<Int>()
  for source in sources {
    span = spans[source]
    if span.first <= first and end <= span.end {
      shared = shared.merged(lines[source])
    } else if span.first < end and first < span.end {
      partial.push(source)
    }
  }

  if end == first + 1 {
    merged.push(shared)
  } else {
    spread_to(edit merged, first + (end - first) / 2, lines, spans, partial, copy shared)
    spread_to(edit merged, end, lines, spans, partial, shared)
  }
}

// For each span, merges the timelines that are in it.
pub fn gather(take lines: List<Timeline>, spans: [Span]) -> List<Timeline> {
  require spans.all(span => span.end <= lines.size)

  // In each round, a timeline stands for the `width` that begin at its position. Two of those cover
  // any span that's up to twice as wide.
  var merged = spans.map(_ => Timeline.always(0)), width = 1
  loop {
    for at, span in spans {
      if width <= span.end - span.first < 2 * width {
        merged[at] = lines[span.first].merged(lines[span.end - width])
      }
    }

    if spans.all(span => span.end - span.first < 2 * width) { return merged }
    for at in 0..lines.size - width { lines[at] = lines[at].merged(lines[at + width]) }
    width *= 2
  }
}
