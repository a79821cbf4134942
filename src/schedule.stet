// The office's retention schedule: how long each series of cases is kept, and what happens then.
import time { Date }

// The event from which a period runs.
pub type Trigger = closure | year_end | appeal_end

pub table Action | past: Str {
  destroy        | "destroyed"
  transfer       | "transferred"
}

pub table Unit | singular: Str {
  days         | "day"
  months       | "month"
  years        | "year"
}

pub data Period { count: Size, unit: Unit }

pub Period is Shown {
  fn text(self) -> Text {
    "{@count} {if @count == 1 { @unit.singular } else { @unit.name }}"
  }
}

pub Period is FromText {
  misfit = "must be a number of years, months or days, such as 10 years"

  fn read(text: Str) -> Period? {
    (digits, rest) = text.cut(' ')
    word = try rest
    Period {
      count: try Size.of(try digits.parse_digits(10)),
      unit: try Unit.all.first_where(unit => word == unit.name or word == unit.singular),
    }
  }
}

// One line of the schedule. A series may have several.
pub data Rule {
  id: Text,
  series: Text,
  trigger: Trigger,
  period: Period,
  action: Action,
  is_lent: Bool = false,  // whether a case lends this period to those that it reaches
}

spec fn month_number(date: Date) -> Int { date.year * 12 + date.month }

// Whether `end` is the same day of the month as `start`, that many months later. A month that is
// too short for that ends the period on its last day.
spec fn is_months_later(start: Date, months: Int, end: Date) -> Bool {
  month_number(end) == month_number(start) + months
    and end.day == min(start.day, time.month_length(end.year, end.month))
}

// Returns the last day of a period that runs from `start`, or none if that is after the year 9999.
pub fn Period.last_day(self, start: Date) -> Date? {
  claim if result is some(end) {
    match @unit {
      :days => end.day_number() == start.day_number() + @count
      :months => is_months_later(start, @count, end)
      :years => is_months_later(start, @count * 12, end)
    }
  }

  match @unit {
    :days => start.plus_days(@count)
    :months => start.plus_months(@count)
    :years => start.plus_months(@count * 12)
  }
}

pub fn end_of_year(date: Date) -> Date { Date { year: date.year, month: 12, day: 31 } }
