// An ordered map that gives a fingerprint for any range of keys in logarithmic time.

pub module

import ./map/entry
import ./map/tree
import ./map/key_range
import ./map/range_map

pub type RangeMap = range_map.RangeMap
pub type Entry = entry.Entry
pub type Entries = tree.Entries
pub type KeyRange = key_range.KeyRange
pub type Fingerprint = entry.Fingerprint
