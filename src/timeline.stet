// A number for every frame, which changes at only a few of them. The planner has one for each arc,
// so that it needn't try the arc on each frame in turn. A 0 means that there's nothing on a frame.
// The number's type says what it counts: plan.stet has timelines of `Rank` and of `Reach`.

// The steps are in order, and `rest` is the number on every frame after the last.
pub type Timeline<N: Number> { steps: List<Step<N>>, rest: N }

// `value` is the number on the frames after the step before, up to and including `until`.
data Step<N> { until: Int, value: N }

// The positions in a list from `first` up to, but not including, `end`.
pub data Span { first: Int, end: Int }

// One of the steps puts something on the frame.
pub spec fn Timeline.has(self, frame: Int) -> Bool { is_set(@steps, frame) }

spec fn is_set<N: Number>(steps: [Step<N>], frame: Int) -> Bool {
  any at, step in steps {
    step.value > 0 and frame <= step.until and is_after(steps[..at], frame)
  }
}

spec fn is_after<N>(steps: [Step<N>], frame: Int) -> Bool {
  every step in steps { step.until < frame }
}

// It has every frame that the other has.
pub spec fn Timeline.includes(self, other: Timeline<N>) -> Bool {
  every frame: Int {
    if other.has(frame) { @has(frame) }
  }
}

pub fn Timeline.always(value: N) -> Timeline<N> { Timeline { steps: [], rest: value } }

pub fn Timeline.only(frame: Int, value: N) -> Timeline<N> {
  claim if value > 0 { result.has(frame) }

  if value == 0 { return Timeline.always(0) }
  Timeline { steps: [Step { until: frame - 1, value: 0 }, Step { until: frame, value }], rest: 0 }
}

pub fn Timeline.at(self, frame: Int) -> N {
  claim if @has(frame) { result > 0 }

  @steps.first_where(step => frame <= step.until)?.value else @rest
}

pub fn Timeline.highest(self) -> N {
  claim every frame: Int {
    if @has(frame) { result > 0 }
  }

  var highest = @rest
  for step in @steps { highest = max(highest, step.value) }
  highest
}

// For each run of frames that has something on it, the one that's nearest to `goal`.
pub fn Timeline.frames_nearest(self, goal: Int) -> List<Int> {
  claim every frame: Int {
    if @has(frame) {
      any near in result { min(goal, frame) <= near <= max(goal, frame) }
    }
  }

  var frames = List<Int>(), first = Int.min_value()
  for step in @steps {
    invariant every frame: Int {
      if @has(frame) and frame < first {
        any near in frames { min(goal, frame) <= near <= max(goal, frame) }
      }
    }

    if step.until < first { continue }
    if step.value > 0 { frames.push(goal.clamp(first, step.until)) }
    first = step.until + 1
  }

  if @rest > 0 { frames.push(max(goal, first)) }
  frames
}

// The same, but that many frames later.
pub fn Timeline.delayed(self, frames: Int) -> Timeline<N> {
  claim every frame: Int {
    if @has(frame) { result.has(frame + frames) }
  }

  Timeline { steps: @steps.map(step => Step { ..step, until: step.until + frames }), rest: @rest }
}

// The higher of the two numbers on each frame.
pub fn Timeline.merged(self, other: Timeline<N>) -> Timeline<N> {
  claim result.includes(self) and result.includes(other)

  var steps = List<Step<N>>(), mine = 0, theirs = 0
  while mine < @steps.size or theirs < other.steps.size {
    invariant every frame: Int {
      if is_after(steps, frame) {
        is_after(@steps[..mine], frame) and is_after(other.steps[..theirs], frame)
      } else if @has(frame) or other.has(frame) {
        is_set(steps, frame)
      } else {
        true
      }
    }

    (left, right) = (@step(mine), other.step(theirs))
    until = min(left.until, right.until)
    add_step(edit steps, Step { until, value: max(left.value, right.value) })
    if mine < @steps.size and left.until == until { mine += 1 }
    if theirs < other.steps.size and right.until == until { theirs += 1 }
  }

  Timeline { steps, rest: max(@rest, other.rest) }
}

// Past the last step, there's one that never ends.
fn Timeline.step(self, position: Size) -> Step<N> {
  @steps.get(position) else Step { until: Int.max_value(), value: @rest }
}

fn add_step<N: Number>(edit steps: List<Step<N>>, step: Step<N>) {
  claim every frame: Int {
    is_after(steps, frame) == (is_after(old steps, frame) and step.until < frame)
  }

  claim every frame: Int {
    if is_set(old steps, frame) { is_set(steps, frame) }
  }

  claim every frame: Int {
    if is_after(old steps, frame) and frame <= step.until and step.value > 0 {
      is_set(steps, frame)
    }
  }

  if steps.last() is some(last) and last.value == step.value and last.until <= step.until {
    steps[steps.size - 1] = step
  } else {
    steps.push(step)
  }
}

// Each timeline goes to all of the positions in its span. This merges those that come to each of
// the first `size` positions.
pub fn spread<N: Number>(lines: [Timeline<N>], spans: [Span], size: Size) -> List<Timeline<N>> {
  require spans.size == lines.size

  claim result.size == size
  claim every source, span in spans {
    every position, line in result {
      if span.first <= position < span.end { line.includes(lines[source]) }
    }
  }

  var merged = List<Timeline<N>>()
  if size > 0 {
    all = List.filled_by(lines.size, at => at)
    spread_to(edit merged, size, lines, spans, all, Timeline.always(0))
  }

  merged
}

// Fills `merged` up to `end`, from `shared` and the timelines that `sources` picks out. One whose
// span covers that whole part is merged just once, and the others are tried on each half.
fn spread_to<N: Number>(
  edit merged: List<Timeline<N>>,
  end: Int,
  lines: [Timeline<N>],
  spans: [Span],
  sources: [Int],
  take shared: Timeline<N>,
) {
  proved require merged.size < end and spans.size == lines.size
  proved require every source in sources { 0 <= source < lines.size }

  claim merged.size == end
  claim every position, line in old merged { identical(merged[position], line) }
  claim every position in (old merged).size..end { merged[position].includes(old shared) }
  claim every position in (old merged).size..end {
    every source in sources {
      if spans[source].first <= position < spans[source].end {
        merged[position].includes(lines[source])
      }
    }
  }

  first = merged.size
  var partial = List<Int>()
  for at, source in sources {
    invariant shared.includes(old shared)
    invariant every done in sources[..at] {
      if spans[done].first < end and first < spans[done].end {
        shared.includes(lines[done]) or (end > first + 1 and partial.has(done))
      }
    }

    span = spans[source]
    if span.first <= first and end <= span.end {
      shared = shared.merged(lines[source])
    } else if span.first < end and first < span.end {
      partial.push(source)
    }
  }

  if end == first + 1 {
    merged.push(shared)
  } else {
    spread_to(edit merged, first + (end - first) / 2, lines, spans, partial, copy shared)
    spread_to(edit merged, end, lines, spans, partial, shared)
  }
}

// For each span, merges the timelines that are in it.
pub fn gather<N: Number>(take lines: List<Timeline<N>>, spans: [Span]) -> List<Timeline<N>> {
  require spans.all(span => span.end <= lines.size)

  // In each round, a timeline stands for the `width` that begin at its position. Two of those cover
  // any span that's up to twice as wide.
  var merged = List.filled(spans.size, Timeline<N>.always(0)), width = 1
  loop {
    for at, span in spans {
      if width <= span.end - span.first < 2 * width {
        merged[at] = lines[span.first].merged(lines[span.end - width])
      }
    }

    if spans.all(span => span.end - span.first < 2 * width) { return merged }
    for at in 0..lines.size - width { lines[at] = lines[at].merged(lines[at + width]) }
    width *= 2
  }
}
