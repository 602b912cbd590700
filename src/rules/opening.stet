// Which days a rack was open on. Nobody can take a brochure on any other.
import time { DayNumber }
import ./spans { Span }

// The days on which a rack is closed, in order and each once.
pub data Closed { spans: List<Span> }
  where every at in 0..spans.size {
    spans[at].first <= spans[at].last and (at == 0 or spans[at - 1].last < spans[at].first)
  }

pub const always_open = Closed { spans: [] }

// The closed days of several racks, by id.
pub type ClosedRacks { by_rack: Map<Int, Closed> }

pub fn ClosedRacks.new(take by_rack: Map<Int, Closed>) -> ClosedRacks { ClosedRacks { by_rack } }

pub fn ClosedRacks.of(self, rack_id: Int) -> read Closed { @by_rack.get(rack_id) else always_open }

pub spec fn Closed.was_open(self, day: Int) -> Bool { is_outside(day, @spans) }

spec fn is_outside(day: Int, spans: [Span]) -> Bool {
  not any span in spans { span.covers(day) }
}

spec fn is_in_order(spans: [Span]) -> Bool {
  every i in 0..spans.size, j in i + 1..spans.size { spans[i].last < spans[j].first }
}

// The spans that have any of the days from `first` until the day before `end`.
pub fn Closed.between(self, first: Int, end: Int) -> [Span] {
  claim every day in first..end { is_outside(day, result) == @was_open(day) }
  claim every span in result {
    span.first <= span.last and first <= span.last and span.first < end
  }

  claim is_in_order(result)

  prove every i in 0..@spans.size, j in i + 1..@spans.size { @spans[i].last < @spans[j].first }

  later = @spans[@spans.partition_point(span => span.last < first)..]
  later[..later.partition_point(span => span.first < end)]
}

pub fn Closed.is_open_on(self, day: Int) -> Bool {
  claim result == @was_open(day)

  @between(day, day + 1).is_empty()
}

// How many days were open from `first` until the day before `end`.
pub fn Closed.open_days(self, first: Int, end: Int) -> Size {
  claim result == range_list(first, end).count(day => @was_open(day))

  if end <= first { return 0 }
  spans = @between(first, end)
  var open = 0, next = first
  for at, span in spans {
    invariant next == if at == 0 { first } else { min(spans[at - 1].last + 1, end) }
    invariant open == range_list(first, next).count(day => @was_open(day))

    (closes, reopens) = (max(span.first, first), min(span.last + 1, end))
    proof @adds_open_days(first, next, closes)
    proof @adds_closed_days(first, closes, reopens)
    open += closes - next
    next = reopens
  }

  proof @adds_open_days(first, next, end)
  open + end - next
}

// These two say how the count grows over a run of days that are all open, or all closed.
proof fn Closed.adds_open_days(self, first: Int, from: Int, to: Int) {
  require first <= from <= to, every day in from..to { @was_open(day) }
  claim range_list(first, to).count(day => @was_open(day))
    == range_list(first, from).count(day => @was_open(day)) + to - from
  decreases to - from

  if from < to { @adds_open_days(first, from, to - 1) }
}

proof fn Closed.adds_closed_days(self, first: Int, from: Int, to: Int) {
  require first <= from <= to, every day in from..to { not @was_open(day) }
  claim range_list(first, to).count(day => @was_open(day))
    == range_list(first, from).count(day => @was_open(day))
  decreases to - from

  if from < to { @adds_closed_days(first, from, to - 1) }
}

// How far before `end` the last so many open days begin.
pub fn Closed.days_back(self, end: DayNumber, open_days: Size) -> Size {
  claim range_list(end - result, end).count(day => @was_open(day)) == open_days
  claim result == 0 or @was_open(end - result)

  var first: Int = end, open = 0
  while open < open_days {
    invariant open == range_list(first, end).count(day => @was_open(day))

    first -= 1
    if @is_open_on(first) { open += 1 }
  }

  end - first
}
