// A courier's eight-hour round, logged every ten seconds into four kilobytes, and then delivered.

import coolbox {
  AllowedRange, Full, Measurement, Period, Reading, Recorder, Schedule, Temperature, TooEarly, Trip,
}
import random
import time

const per_minute = 6
const per_hour = 60 * per_minute

// Stands in for the sensors. The box drifts toward its ice packs, or toward the room if it's open.
type Sensors { celsius: F64, rng: random.Rng }

fn Sensors.read(edit self, index: Int) -> Reading {
  minute = index / per_minute
  is_open = minute is 60 | 150 | 300..=307
  is_driving = minute is 20..=55 | 250..=295
  was_dropped = index == 302 * per_minute

  @celsius += if is_open { (21.0 - @celsius) * 0.012 } else { (4.5 - @celsius) * 0.02 }
  if minute is 400..=402 { return :missed }  // The probe's plug works loose.

  tenths = (10.0 * @celsius + 0.25 * @rng.normal()).round()
  :measured(Measurement {
    temperature: i16(
      tenths.to_int(-1000, 1000) else panic("it stays between the ice and the room")
    ),
    lid: if is_open { :open } else { :closed },
    jolt: if was_dropped { 210 } else if is_driving { u8(@rng.below(6)) } else { 0 },
  })
}

fn clock(moment: Moment) -> Text { "{time.time_of_day(moment)}" }

fn degrees(temperature: Temperature) -> Text { "{(F64(temperature) / 10.0).to_fixed(1)} °C" }

fn describe(period: Period) -> Text {
  what = match period.concern {
    :too_cold => "too cold"
    :too_warm => "too warm"
    :missed => "readings missed"
    :unrecorded => "not recorded"
  }

  worst = if period.worst is some(temperature) { ", reaching {degrees(temperature)}" } else { "" }
  "{clock(period.start)} to {clock(period.end)}  {what}{worst}"
}

fn log(edit recorder: Recorder, reading: Reading, taken: Moment) fails Full {
  recorder.record_at(reading, taken) catch TooEarly {
    // The trip won't show this reading, however warm it was.
    what = if reading is :measured(now) { degrees(now.temperature) } else { "no temperature" }
    Console.print("{clock(taken)}  refused as too early: {what}")
  }
}

fn main() {
  // These stand in for the lab's clock.
  picked_up = time.parse("2027-01-07T08:00:00Z") else panic("the time is valid")
  delivered = picked_up + 8h

  schedule = Schedule { start: picked_up, interval: 10s }
  var recorder = Recorder(4096, schedule)
  var sensors = Sensors { celsius: 4.5, rng: random.new(1) }

  for index in 0..8 * per_hour {
    if index % (2 * per_hour) == 0 {
      minutes = recorder.guaranteed_time() / 1m
      Console.print("{clock(schedule.time_of(index))}  {minutes} more minutes are guaranteed")
    }

    // Stands in for the logger's clock. It wakes a little after each due time.
    taken = schedule.time_of(index) + 300ms
    log(edit recorder, sensors.read(index), taken) catch Full {
      break  // The rest of the trip would be listed as not recorded.
    }
  }

  packed = recorder.pack()
  trip = Trip.unpack(packed)
  Console.print("Delivered with {trip.readings.size} readings in {packed.size} bytes.")
  allowed = AllowedRange { low: 20, high: 80 }
  for period in trip.periods_outside(allowed, delivered, picked_up: picked_up) {
    Console.print(describe(period))
  }
}
