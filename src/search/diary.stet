// One dancer's appearances, in order of day.
import time { DayNumber }

pub data Booking { night: Int, day: DayNumber, rest_days: Int }

pub type Diary { pub readonly bookings: List<Booking> = [] }
  claim every booking in @bookings { booking.rest_days >= 0 }
  // Each rest is over before any later appearance.
  claim every later in 0..@bookings.size {
    every earlier in 0..later {
      @bookings[later].day - @bookings[earlier].day > @bookings[earlier].rest_days
    }
  }

// Whether two appearances are on one day, or one is in the rest after the other.
pub spec fn Booking.overlaps(self, other: Booking) -> Bool {
  other.day - @day <= @rest_days and @day - other.day <= other.rest_days
}

pub fn Diary.new() -> Diary {
  claim result.bookings.is_empty()

  Diary {}
}

// Returns the night of a booking that leaves no room for this one.
pub fn Diary.obstacle(self, wanted: Booking) -> Int? {
  proved require wanted.rest_days >= 0
  claim if result is some(night) {
    any booking in @bookings { booking.night == night and booking.overlaps(wanted) }
  } else {
    every booking in @bookings { not booking.overlaps(wanted) }
  }

  // The rests never overlap, so only the nearest booking on each side can be in the way.
  next = @position_of(wanted.day)
  if @bookings.get(next) is some(later) and later.day - wanted.day <= wanted.rest_days {
    return later.night
  }

  earlier = try @bookings.get(next - 1)
  if wanted.day - earlier.day <= earlier.rest_days { earlier.night } else { none }
}

pub fn Diary.book(edit self, added: Booking) {
  proved require added.rest_days >= 0, every booking in @bookings { not booking.overlaps(added) }
  claim every booking: Booking {
    @bookings.has(booking) == (booking == added or (old @bookings).has(booking))
  }

  at = @position_of(added.day)
  @bookings.insert(at, added)
}

pub fn Diary.cancel(edit self, removed: Booking) {
  proved require @bookings.has(removed)
  claim every booking: Booking {
    @bookings.has(booking) == (booking != removed and (old @bookings).has(booking))
  }

  at = @position_of(removed.day)
  _ = @bookings.remove(at)
}

// The position of the first booking that's on this day or later.
fn Diary.position_of(self, day: Int) -> Int {
  claim 0 <= result <= @bookings.size
  claim every at, booking in @bookings { (booking.day < day) == (at < result) }

  @bookings.partition_point(booking => booking.day < day)
}
