// Joins many small ranges of a file into a few large reads, which scatter the wanted bytes into the
// caller's buffers and the gaps between them into one scratch buffer.

pub module

import ./src/ranges

pub type Range = ranges.Range
