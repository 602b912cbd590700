// Which days a rack was open on. Nobody can take a brochure on any other.
import time { DayNumber }
import ./credit { Span }

// The days on which a rack is closed, in order and each once.
pub data Closed { spans: List<Span> }
  where every at in 0..spans.size {
    spans[at].first <= spans[at].last and (at == 0 or spans[at - 1].last < spans[at].first)
  }

pub const always_open = Closed { spans: [] }

pub spec fn Closed.was_open(self, day: Int) -> Bool {
  not any span in @spans { span.covers(day) }
}

// The spans that have any of the days from `first` until the day before `end`.
pub fn Closed.between(self, first: Int, end: Int) -> [Span] {
  later = @spans[@spans.partition_point(span => span.last < first)..]
  later[..later.partition_point(span => span.first < end)]
}

pub fn Closed.is_open_on(self, day: Int) -> Bool {
  claim result == @was_open(day)

  @between(day, day + 1).is_empty()
}

// How many days were open from `first` until the day before `end`.
pub fn Closed.open_days(self, first: Int, end: Int) -> Size {
  claim result == range_list(first, end).count(day => @was_open(day))

  if end <= first { return 0 }
  end - first - @between(first, end).sum(span => min(span.last + 1, end) - max(span.first, first))
}

// How far before `end` the last so many open days begin.
pub fn Closed.days_back(self, end: DayNumber, open_days: Size) -> Size {
  claim range_list(end - result, end).count(day => @was_open(day)) == open_days
  claim result == 0 or @was_open(end - result)

  var first: Int = end, open = 0
  while open < open_days {
    first -= 1
    if @is_open_on(first) { open += 1 }
  }

  end - first
}
