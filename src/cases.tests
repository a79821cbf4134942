import ./samples { case_with, date }

test "a case is open until it is closed" {
  expect case_with([]).closure() is none
  expect case_with(["closed 2020-01-31"]).closure() == date("2020-01-31")
}

test "a reopened case is open until it is closed again" {
  expect case_with(["closed 2020-01-31", "reopened 2021-05-01"]).closure() is none
  expect case_with(["closed 2022-02-02", "closed 2020-01-31", "reopened 2021-05-01"]).closure()
    == date("2022-02-02")
}

test "a case that is closed and reopened on one day is open, in either order" {
  expect case_with(["closed 2020-01-31", "reopened 2020-01-31"]).closure() is none
  expect case_with(["reopened 2020-01-31", "closed 2020-01-31"]).closure() is none
}

test "a case's id can't name anything but one folder" {
  expect CaseId.of(each("", ".", "..", ".hidden", "2020/17", "a\\b", "a\nb")) is none
  expect CaseId.of(each("2020-17", "Väestö 7")) is not none
}
