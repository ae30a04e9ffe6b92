import ./samples { day }

fn schedule(period: Period, start: Start) -> Schedule { Schedule { title: "Any", period, start } }

test "a file is kept through its anniversary, and may go the day after" {
  retention = schedule(:years(7), :last_date).retention(day("2020-03-01"), none)
  expect retention == :through(day("2027-03-01"))
  expect not retention.is_over(day("2027-03-01"))
  expect retention.is_over(day("2027-03-02"))
}

test "a period that ends in a shorter month runs to that month's end" {
  expect schedule(:years(1), :last_date).retention(day("2024-02-29"), none)
    == :through(day("2025-02-28"))
  expect schedule(:months(3), :last_date).retention(day("2024-01-31"), none)
    == :through(day("2024-04-30"))
}

test "a period waits for its event, and then runs from that or the latest paper" {
  six_years = schedule(:years(6), each(Start.contract_end, Start.case_close))
  expect six_years.retention(day("1950-01-01"), none) == :awaiting_event
  expect six_years.retention(day("2001-01-01"), day("2010-05-05")) == :through(day("2016-05-05"))
  expect six_years.retention(day("2012-01-01"), day("2010-05-05")) == :through(day("2018-01-01"))
}

test "a permanent file never goes, and nor does one that outlasts the calendar" {
  expect schedule(:permanent, each(Start.all)).retention(day("1900-01-01"), none) == :permanent
  expect schedule(:years(1), :last_date).retention(day("9999-01-01"), none) == :permanent
}
