test "a booking is in the way if either rest reaches the other day, until it's canceled" {
  var diary = Diary()
  diary.book(Booking { night: 1, day: 20, rest_days: 0 })
  diary.book(Booking { night: 0, day: 10, rest_days: 2 })
  wanted = [8, 9, 10, 12, 13, 19, 21].map(day => Booking { night: 2, day, rest_days: 1 })
  expect wanted.map(one => diary.obstacle(one)) == [none, 0, 0, 0, none, 1, none]
  diary.cancel(Booking { night: 0, day: 10, rest_days: 2 })
  expect wanted.map(one => diary.obstacle(one)) == [none, none, none, none, none, 1, none]
}
