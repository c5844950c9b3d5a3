// Gets mail from a parent to children whose radios are off nearly always.

pub module

import ./src/clocks
import ./src/schedules

pub type Time = clocks.Time
pub type Length = clocks.Length
pub type Ppm = clocks.Ppm
pub type Schedule = schedules.Schedule
