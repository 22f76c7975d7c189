// Works out the memory that a run takes, so that it can be refused before the system kills it.
//
// These figures are measured at a run's peak, with some to spare. slow/memory.py checks them.

const bytes_at_start = 10 << 20
const bytes_per_job = 4096
const bytes_per_folder = 240
const bytes_per_packed_sighting = 24
const bytes_per_other_sighting = 80
const bytes_per_path_part = 768

pub data TooLarge {}

pub const unlimited = Int.max_value()

// Returns the bytes that are left for jobs and folders. `limit` is none if it isn't known.
pub fn room_within(limit: Int?) -> Int { (limit else return unlimited) - bytes_at_start }

// Returns what's left of `room` once the routes to some folders have been taken out.
pub fn room_after_routes(room: Int, paths: [Text]) -> Int {
  left = room - paths.sum(path => path.split('/').count()) * bytes_per_path_part
  if left < 0 { fail TooLarge {} }
  left
}

// Returns the part of `room` that a plan's walk may use. A plan takes up to a third more than a
// report of the same walk, as well as its routes and steps.
pub fn room_for_plan(room: Int, paths: [Text]) -> Int { room_after_routes(room, paths) / 4 * 3 }

// Those inside a folded folder take none, and so shouldn't be counted.
pub fn for_folders(count: Int) -> Int { count * bytes_per_folder }

pub fn for_job(packed_sightings: Size, other_sightings: Size) -> Int {
  bytes_per_job
    + packed_sightings * bytes_per_packed_sighting
    + other_sightings * bytes_per_other_sighting
}
