import ./samples { case_with, date, rule_of }

fn term_from(day: Str, length: Str, action: Action = :destroy) -> Term {
  Term { rule: rule_of(:closure, length, action), start: :known(date(day), :closure) }
}

test "a period starts at closure, or at the end of that year" {
  case = case_with(["closed 2015-03-04"])
  expect start_of(:closure, case) == :known(date("2015-03-04"), :closure)
  expect start_of(:year_end, case) == :known(date("2015-12-31"), :year_end)
}

test "reopening a case stops its periods, and closing it again restarts them" {
  reopened = case_with(["closed 2015-03-04", "reopened 2018-01-01"])
  expect start_of(each(Trigger.all), reopened) == :missing(:closure)

  closed_again = case_with(["closed 2015-03-04", "reopened 2018-01-01", "closed 2019-06-01"])
  expect start_of(:closure, closed_again) == :known(date("2019-06-01"), :closure)
  expect start_of(:year_end, closed_again) == :known(date("2019-12-31"), :year_end)
}

test "the latest ending wins, and not the longest period" {
  expect disposal_after([term_from("2010-01-01", "10 years"), term_from("2019-01-01", "2 years")])
    == Disposal { action: :destroy, keep_until: date("2021-01-01") }
}

test "a transfer wins over a destruction that ends later" {
  terms = [term_from("2010-01-01", "1 year", :transfer), term_from("2010-01-01", "5 years")]
  expect disposal_after(terms) == Disposal { action: :transfer, keep_until: date("2015-01-01") }
}

test "there is no disposal unless every term has an end" {
  ended = term_from("2010-01-01", "1 year")
  expect disposal_after([]) is none
  expect disposal_after([ended, Term { ..ended, start: :missing(:appeal) }]) is none
  expect disposal_after([ended, term_from("2010-01-01", "9999 years")]) is none
}
