// Rebuilds a mirror of a list or a tree from its change notifications alone, to catch those that
// are missing, misindexed, mistimed or needlessly broad.

pub module

import ./stream/changes
import ./stream/items

pub type Item = items.Item
pub type Position = items.Position
pub type Change = changes.Change
