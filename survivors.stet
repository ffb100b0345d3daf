// Estimates live memory and churn by call site, from a small weighted sample of allocations.

pub module

import ./src/fleet
import ./src/heap
import ./src/objects
import ./src/profile
import ./src/sample_table
import ./src/sampler

// The add-on that a collector calls.
pub type Sampler = sampler.Sampler
pub type Settings = sampler.Settings
pub type Interval = sampler.Interval
pub type TableSize = sample_table.TableSize
pub type Address = sample_table.Address
pub type Site = profile.Site

// What a sampler found, to send, merge and rank.
pub type Profile = profile.Profile
pub type Cohort = profile.Cohort
pub type AgeBand = profile.AgeBand
pub type Tally = profile.Tally
pub type Peaks = profile.Peaks
pub type Count = profile.Count
pub type Measure = profile.Measure
pub type SiteTotals = profile.SiteTotals
pub type Estimate = profile.Estimate
pub type TooLarge = profile.TooLarge
pub type DecodeError = profile.DecodeError

// Merges many uploads, within limits on each.
pub type Fleet = fleet.Fleet
pub type UploadLimits = fleet.UploadLimits
pub type OverLimit = fleet.OverLimit

// A simulated compacting heap, which can host a sampler.
pub type Heap = heap.Heap
pub type Root = heap.Root
pub type Shape = objects.Shape
pub type HeapFull = heap.HeapFull
