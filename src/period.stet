// Runs of calendar days, and the days of one run that others leave uncovered.
import json { Json }
import time { Date }

// Both ends are included, as they are on an invoice or a certificate.
pub data Period is Json { first: Date, last: Date }
  where first.day_number() <= last.day_number(), "ends before it begins"

Period is Shown {
  fn text(self) -> Text {
    if @first == @last { "{@first}" } else { "{@first} to {@last}" }
  }
}

// The number of the first day.
pub fn Period.start(self) -> Int { @first.day_number() }

// The number of the day after the last, which needn't be a date.
pub fn Period.end(self) -> Int { @last.day_number() + 1 }

pub fn Period.days(self) -> Int {
  claim result == @last.day_number() - @first.day_number() + 1

  @end() - @start()
}

// How many of its days are also in `other`.
pub spec fn Period.days_in(self, other: Period) -> Int {
  last = min(@last.day_number(), other.last.day_number())
  max(last - max(@first.day_number(), other.first.day_number()) + 1, 0)
}

pub fn Period.has(self, day: Int) -> Bool {
  claim result == (@first.day_number() <= day <= @last.day_number())

  @start() <= day < @end()
}

pub fn Period.is_within(self, other: Period) -> Bool {
  other.start() <= @start() and @end() <= other.end()
}

// Returns the days numbered `start..end`.
pub fn between(start: Int, end: Int) -> Period {
  require start < end, time.DayNumber.of(start) is not none, time.DayNumber.of(end - 1) is not none
  claim result.start() == start and result.end() == end

  Period { first: Date.from_day_number(start), last: Date.from_day_number(end - 1) }
}

// Returns the days that are in both periods, or none if there aren't any.
pub fn Period.overlap(self, other: Period) -> Period? {
  start = max(@start(), other.start())
  end = min(@end(), other.end())
  if start < end { between(start, end) } else { none }
}

// Counts the days of `start..end` that are in none of `covers`, one day at a time.
pub spec fn uncovered_days(start: Int, end: Int, covers: [Period]) -> Int {
  decreases end - start
  claim 0 <= result <= max(end - start, 0)

  if end <= start { return 0 }
  uncovered_days(start, end - 1, covers)
    + if covers.any(cover => cover.has(end - 1)) { 0 } else { 1 }
}

// Returns the runs of days that are in none of `covers`, in order. The covers may overlap.
pub fn Period.gaps(self, covers: [Period]) -> List<Period> {
  claim result.sum(gap => gap.days()) == uncovered_days(@start(), @end(), covers)
  claim every number: Int {
    result.any(gap => gap.has(number))
      == (@has(number) and not covers.any(cover => cover.has(number)))
  }

  var gaps = List<Period>(), day = @start()
  while day < @end() {
    invariant gaps.sum(gap => gap.days()) == uncovered_days(@start(), day, covers)
    invariant every number: Int {
      gaps.any(gap => gap.has(number))
        == (@start() <= number < day and not covers.any(cover => cover.has(number)))
    }

    decreases @end() - day

    if covers.first_where(cover => cover.has(day)) is some(cover) {
      next = min(cover.end(), @end())
      proof covered_run(@start(), day, next, covers, cover)
      day = next
    } else {
      next = next_start(covers, day, @end())
      proof uncovered_run(@start(), day, next, covers)
      gaps.push(between(day, next))
      day = next
    }
  }

  gaps
}

// Returns the first day after `day` on which a cover starts, or `end` if none starts before that.
fn next_start(covers: [Period], day: Int, end: Int) -> Int {
  require day < end
  claim day < result <= end
  claim every cover in covers { cover.start() <= day or result <= cover.start() }

  var next = end
  for cover in covers {
    if day < cover.start() < next { next = cover.start() }
  }

  next
}

proof fn covered_run(start: Int, from: Int, to: Int, covers: [Period], cover: Period) {
  require start <= from <= to, covers.has(cover), cover.start() <= from, to <= cover.end()
  decreases to - from
  claim uncovered_days(start, to, covers) == uncovered_days(start, from, covers)

  if from < to { covered_run(start, from, to - 1, covers, cover) }
}

proof fn uncovered_run(start: Int, from: Int, to: Int, covers: [Period]) {
  require start <= from <= to
  require every cover in covers { cover.end() <= from or to <= cover.start() }
  decreases to - from
  claim uncovered_days(start, to, covers) == uncovered_days(start, from, covers) + to - from

  if from < to { uncovered_run(start, from, to - 1, covers) }
}

// Returns the same days in order, with periods that overlap or touch joined into one.
pub fn merged(periods: [Period]) -> List<Period> {
  var runs = List<Period>()
  for period in periods.sorted_by(each => each.start()) {
    if runs.last() is some(run) and period.start() <= run.end() {
      runs[runs.size - 1] = between(run.start(), max(run.end(), period.end()))
    } else {
      runs.push(period)
    }
  }

  runs
}
