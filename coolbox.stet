// A lossless trip memory for a cool box's logger, which always knows how much recording time it can
// guarantee. README.md has an example.

pub module

// This covers every module below, so no reading and no damaged memory can crash a caller.
must not panic

import ./codec/layout
import ./codec/store_layout
import ./reading
import ./recorder
import ./trip

pub type Temperature = reading.Temperature
pub type Lid = reading.Lid
pub type Measurement = reading.Measurement
pub type Reading = reading.Reading
pub type Schedule = reading.Schedule

// On the road.
pub type Recorder = recorder.Recorder
pub type MemorySize = recorder.MemorySize
pub type Full = recorder.Full
pub type TooEarly = recorder.TooEarly
pub type NeedsMoment = recorder.NeedsMoment
pub type NoTrip = store_layout.NoTrip

// At delivery.
pub type Trip = trip.Trip
pub type Damaged = layout.Damaged
pub type AllowedRange = trip.AllowedRange
pub type JoiningGap = trip.JoiningGap
pub type Period = trip.Period
pub type Concern = trip.Concern
pub type DeliveredBeforeStart = trip.DeliveredBeforeStart
pub type PickedUpAfterDelivery = trip.PickedUpAfterDelivery
