// Runs a ground station's handlers after each downlink pass.

pub module

import ./chunks
import ./schedule

pub type Range = chunks.Range
pub type File = chunks.File
pub type ChunkPastEnd = chunks.ChunkPastEnd

pub type Pass = schedule.Pass
pub type Schedule = schedule.Schedule
pub type ScheduleError = schedule.ScheduleError
