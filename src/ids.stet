// The names and units that every part of the cluster agrees on.

// Stands for the hash of a block's contents, so identical blocks have the same identifier. The
// contents themselves aren't simulated.
pub type BlockId = distinct Int

pub const block_bytes = 4096

pub type NodeName = distinct Text
pub type VolumeName = distinct Text

// Each source numbers its own moves, and never uses a number twice.
pub data MoveId { source: NodeName, number: Int }

pub type Percent = Int where 0 <= it <= 100

// Simulated time, counted from the start of a run.
pub type Tick = Int
