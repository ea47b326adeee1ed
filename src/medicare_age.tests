import ./samples { date }

test last_day_too_young {
  date("1958-07-02") => date("2023-06-30")
  date("1958-07-01") => date("2023-05-31")
  date("1958-01-02") => date("2022-12-31")
  date("1958-02-01") => date("2022-12-31")
  date("1959-04-01") => date("2024-02-29")
  date("0000-01-01") => date("0064-11-30")
  date("9935-01-01") => date("9999-11-30")
  date("9935-01-02") => date("9999-12-31")
  date("9999-12-31") => date("9999-12-31")
}
