// Freezes a waiting task's stack frames into a compact block, and restores them at another address.

pub module

import ./src/layout

pub type Layout = layout.Layout
pub type Slot = layout.Slot
pub type BadLayout = layout.BadLayout
