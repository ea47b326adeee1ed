import ./records { Kind }
import ./samples { age_limit_family, changed, date, example_family, medicare_family }

test last_day_of_month_reaching {
  26, date("2000-10-01")  => date("2026-10-31")
  26, date("2000-12-31")  => date("2026-12-31")
  26, date("2000-02-29")  => date("2026-02-28")
  100, date("2000-02-29") => date("2100-02-28")
  26, date("2002-02-28")  => date("2028-02-29")
  1, date("0000-01-01")   => date("0001-01-31")
  120, date("9879-11-30") => date("9999-11-30")
  120, date("9880-01-01") => date("9999-12-31")
}

test "an age is written out as the earlier of its day and `through`, and nothing else changes" {
  (given, last) =
    each(("2026-10-30", "2026-10-30"), ("2026-10-31", "2026-10-31"), ("2026-11-01", "2026-10-31"))
  limit = `"until_age": 26`
  expect written_out(records.read(changed(age_limit_family, [
    (limit, "{limit}, \"through\": \"{given}\""),
  ]))) == records.read(changed(age_limit_family, [(limit, "\"through\": \"{last}\"")]))
}

test "records with no age limit are left as they are" {
  supplied = records.read(each(example_family, medicare_family))
  expect written_out(supplied) == supplied
}

test "a limit goes by its own member's birth, even the holder's, in any kind of plan" {
  var supplied = records.read(age_limit_family)
  supplied.plans[0].kind = each(Kind.all)
  supplied.plans[0].covers = [Coverage { member: "Ray", from: date("2005-01-01"), until_age: 65 }]
  expect written_out(supplied).plans[0].covers[0].through == date("2035-07-31")
}
