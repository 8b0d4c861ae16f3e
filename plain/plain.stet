// The slow model of the package, which tests/same_as_plain.tests compares it with. No caller gets
// it. It imports nothing from the package, since one slip would then change both.

import ./exchange/exchange
import ./exchange/sync
import ./map/key_range
import ./map/range_map

pub type RangeMap = range_map.RangeMap
pub type KeyRange = key_range.KeyRange
pub type Exchange = exchange.Exchange
pub type Sync = sync.Sync
pub type Role = sync.Role
