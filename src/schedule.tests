import ./samples { date, period }

test "a period is a whole number and a unit" {
  expect Period.read("10 years") == Period { count: 10, unit: :years }
  expect Period.read("1 month") == Period { count: 1, unit: :months }
  expect Period.read("0 days") == Period { count: 0, unit: :days }
  expect Period.read(each("", "10", "years", "-1 years", "1.5 years", "2 weeks", "1 year 2"))
    is none
}

test "a period reads back as it is printed" (any_period: Period) {
  expect Period.read("{any_period}") == any_period
}

test "a period ends on the corresponding day" {
  expect period("10 years").last_day(date("2015-03-04")) == date("2025-03-04")
  expect period("18 months").last_day(date("2015-12-31")) == date("2017-06-30")
  expect period("30 days").last_day(date("2024-02-01")) == date("2024-03-02")
  expect period("0 days").last_day(date("2024-02-01")) == date("2024-02-01")
}

test "a period from a leap day ends on the last day of February" {
  expect period("1 year").last_day(date("2020-02-29")) == date("2021-02-28")
  expect period("4 years").last_day(date("2020-02-29")) == date("2024-02-29")
}

test "a period that outlasts the calendar has no last day" {
  expect period("1 day").last_day(date("9999-12-31")) is none
  expect Period { count: 1 << 56, unit: each(Unit.all) }.last_day(date("2020-01-01")) is none
}

expect end_of_year(date("2020-01-01")) == date("2020-12-31")
