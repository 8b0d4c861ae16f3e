// The plain version of the package, which the tests compare it with. It's slow, and no caller gets
// it. Don't share code between the two, or one slip would change both.

import ./exchange/exchange
import ./exchange/sync
import ./map/range_map

pub type RangeMap = range_map.RangeMap
pub type Exchange = exchange.Exchange
pub type Sync = sync.Sync
pub type Role = sync.Role
