// An ordered map that gives a fingerprint for any range of keys in logarithmic time.

pub module

import ./map/entry
import ./map/range_map

pub type RangeMap = range_map.RangeMap
pub type Entry = entry.Entry
