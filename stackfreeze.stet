// Freezes a waiting task's stack frames into a compact block, and restores them at another address.

pub module
