// Joins many small ranges of a file into a few large reads, which scatter the wanted bytes into the
// caller's buffers and the gaps between them into one scratch buffer.

pub module

import ./src/layout
import ./src/plan
import ./src/profile
import ./src/ranges
import ./src/schedule
import ./src/simulated
import ./src/store
import ./src/transfer
import ./src/contents

pub type File = contents.File

pub type Limit = profile.Limit
pub type ScratchLimit = profile.ScratchLimit

// What to fetch, and from what kind of store.
pub type Range = ranges.Range
pub type Profile = profile.Profile

// How it will be fetched.
pub type Plan = plan.Plan
pub type PlanError = plan.PlanError
pub type Read = layout.Read
pub type Segment = layout.Segment
pub type Target = layout.Target

// Fetching it.
pub type Transfer = transfer.Transfer
pub type TransferError = transfer.TransferError
pub trait Store = store.Store
pub type SimulatedStore = simulated.SimulatedStore
pub type OverLimit = simulated.OverLimit

// Fetching what's urgent first, and what can be saved after a failure.
pub type Schedule = schedule.Schedule
pub type ScheduleError = schedule.ScheduleError
pub type Report = schedule.Report
