// Runs a ground station's handlers after each downlink pass.

pub module

import ./chunks

pub type Range = chunks.Range
pub type File = chunks.File
pub type ChunkPastEnd = chunks.ChunkPastEnd
