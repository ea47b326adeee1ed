// Why counting days agrees with comparing dates.
part of spans

proof fn numbered_in_order(one: Date, other: Date) {
  claim (one < other) == (time.epoch_day(one) < time.epoch_day(other))
  claim (other < one) == (time.epoch_day(other) < time.epoch_day(one))
}

proof fn steps_by_one_day(day: Date) {
  claim every other: Date {
    (other < day) == (day.plus_days(-1) is some(before) and other <= before)
  } by {
    numbered_in_order(other, day)
  }

  claim every other: Date {
    (day < other) == (day.plus_days(1) is some(after) and after <= other)
  }
}

proof fn gaps_by_number(through: Date, from: Date) {
  claim is_gap(through, from) == (time.epoch_day(from) - time.epoch_day(through) > 1)

  prove every day: Date {
    if through < day and day < from { time.epoch_day(from) - time.epoch_day(through) > 1 }
  } by {
    numbered_in_order(through, day)
    numbered_in_order(day, from)
  }

  spec next = time.date_of_epoch_day(time.epoch_day(through) + 1)
  time.epoch_day_round_trip(through)
  time.epoch_day_round_trip(from)
  time.date_round_trip_from_day(time.epoch_day(through) + 1)
  numbered_in_order(through, next)
  numbered_in_order(next, from)
}
