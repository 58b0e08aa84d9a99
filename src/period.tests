import ./samples { Run, dates, days }

expect days(5, 5).days() == 1
expect dates("2028-01-01", "2028-12-31").days() == 366
expect days(1, 10).overlap(days(10, 20)) == days(10, 10)
expect days(1, 10).overlap(days(11, 20)) is none
expect "{days(1, 2)}, {days(3, 3)}" == "2026-01-01 to 2026-01-02, 2026-01-03"

test "covers may be unsorted, nested or back to back" {
  covers = [days(20, 25), days(3, 10), days(4, 5), days(11, 12)]
  expect days(1, 31).gaps(covers) == [days(1, 2), days(13, 19), days(26, 31)]
}

test "a period may run to either end of the calendar" {
  always = dates("0000-01-01", "9999-12-31")
  expect always.gaps([]) == [always]
  expect always.gaps([always]).is_empty()
  expect merged([always, days(1, 2)]) == [always]
}

fn each_day(periods: [Period]) -> List<Date> {
  periods.flat_map(period => period.first.through(period.last))
}

test "the gaps are the days that nothing covers" (whole: Run, runs: List<Run>) {
  covers = runs.map(run => run.period())
  covered = each_day(covers)
  expect each_day(whole.period().gaps(covers))
    == each_day([whole.period()]).filter(date => not covered.has(date))
}

test "merging keeps each day once, and leaves a space between periods" (runs: List<Run>) {
  periods = runs.map(run => run.period())
  joined = merged(periods)
  expect each_day(joined) == Set.of(each_day(periods)).keys().sorted()
  for i in 1..joined.size { expect joined[i - 1].end() < joined[i].start() }
}
