// What the logger's sensors report.

// In tenths of a degree Celsius, so 45 is 4.5 °C.
pub type Temperature = i16

pub type Lid = closed | open

// `jolt` is the hardest knock since the reading before, in the sensor's own unit.
pub data Measurement { temperature: Temperature, lid: Lid = :closed, jolt: u8 = 0 }

// A reading is missed if it was due and the sensors gave no answer.
pub type Reading = measured(Measurement) | missed

// Readings are due at `start` and after every `interval`, and each stands for the time until the
// next.
pub data Schedule { start: Moment, interval: Duration } where interval > 0s

// When the reading with this index is due. A Moment stops at 2^59 microseconds, which is about
// 18,000 years from now.
pub fn Schedule.time_of(self, index: Size) -> Moment {
  claim result.micros() == min(@start.micros() + index * @interval.micros(), 1 << 59)

  @start + @interval * index
}

// The index of the due time that a reading belongs to, which is negative if it was taken half an
// interval or more before the start.
pub fn Schedule.index_of(self, taken: Moment) -> Int {
  claim @belongs_to(taken, result)

  // Both are doubled, so that half of an odd interval is exact.
  interval = @interval.micros()
  (2 * (taken - @start).micros() - interval).ceil_div(2 * interval)
}

// Whether a reading that was taken then belongs to the due time with this index. That's the nearest
// one, or the earlier if it's exactly halfway.
pub spec fn Schedule.belongs_to(self, taken: Moment, index: Int) -> Bool {
  not @belongs_before(taken, index) and @belongs_before(taken, index + 1)
}

// Whether it was taken half an interval or more before that due time.
pub spec fn Schedule.belongs_before(self, taken: Moment, index: Int) -> Bool {
  2 * (@start.micros() + index * @interval.micros() - taken.micros()) >= @interval.micros()
}
