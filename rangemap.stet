// An ordered map that gives a fingerprint for any range of keys in logarithmic time, an exchange
// by which two copies of one find their differences in a few messages, and a sync that mends them.

pub module

// Messages come from outside, so no index or sum may be left to fail at run time.
must only panic explicitly

import ./exchange/differences
import ./exchange/exchange
import ./exchange/link
import ./exchange/refusal
import ./exchange/sync/changes
import ./exchange/sync/role
import ./exchange/sync/sync
import ./map/entry
import ./map/key_range
import ./map/range_map
import ./map/tree

pub type RangeMap = range_map.RangeMap
pub type Entry = entry.Entry
pub type Entries = tree.Entries
pub type KeyRange = key_range.KeyRange
pub type Fingerprint = entry.Fingerprint

pub type Exchange = exchange.Exchange
pub type MessageLimit = link.MessageLimit
pub type Differences = differences.Differences
pub type Refusal = refusal.Refusal

pub type Sync = sync.Sync
pub type Role = role.Role
pub type Change = changes.Change
pub type Changes = changes.Changes
