// The record of a trial, as an auditor sees it.

// An assignment, and where it came from. Blocks are numbered from 1 in each category, and positions
// from 1 in each block. A block is finished once it has a position that equals its size.
pub data Trace {
  number: Int,
  subject: Text,
  category: Text,
  group: Text,
  block: Int,
  block_size: Int,
  position: Int,
  has_withdrawn: Bool,
}
