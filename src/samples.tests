// Short ways to write the values that the tests share.
import time { Date }
import ./employee { TimeRecord }
import ./period { Period }
import ./policy { Policy, RiskClass }
import ./subcontractor { Certificate }
import ./wage { Hours }

pub fn date(text: Str) -> Date { Date.read(text) else panic("that's a date") }

pub fn dates(first: Str, last: Str) -> Period { Period { first: date(first), last: date(last) } }

// Day 0 is December 31, 2025, so 1 to 31 are the days of January 2026.
pub fn day(number: Int) -> Date {
  date("2025-12-31").plus_days(number) else panic("that's near")
}

pub fn days(first: Int, last: Int) -> Period { Period { first: day(first), last: day(last) } }

// A short period in a short month, so that generated periods often overlap.
pub data Run { first: Offset, extra_days: Offset }
pub type Offset = Int where 0 <= it <= 12

pub fn Run.period(self) -> Period { days(@first, @first + @extra_days) }

// A policy for 2026, with no discounts and no minimums.
pub fn plain_policy() -> Policy {
  Policy {
    period: days(1, 365),
    estimated_premium: 1000,
    classes: Map.of_pairs([
      ("rope", RiskClass { name: "Rope work", rate: 20 }),
      ("ground", RiskClass { name: "Ground survey", rate: 5 }),
      ("office", RiskClass { name: "Office", rate: 0.5 }),
    ]),
  }
}

pub fn worked(number: Int, class: Str, hours: Hours) -> TimeRecord {
  TimeRecord { date: day(number), class, hours }
}

pub fn certificate(period: Period) -> Certificate {
  Certificate { coverage: :workers_compensation, period }
}
