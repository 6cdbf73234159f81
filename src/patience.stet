// Each search starts with the tactics that suit an ordinary job, and changes them if it drags on.
// Changing one of these numbers can change which of two lines that tie is printed.

// How much work a search does before it changes tactics. Only hard jobs use it up, so tests pass a
// small one to reach the code that comes after.
pub type Patience = Size

// The dead ends that a sweep may find before it starts again with the long hose first.
pub const sweep_patience: Patience = 20_000

// The dead ends that a probe may find in each of its turns.
pub const probe_patience: Patience = 5000

// The drafts that the ordering may hold before it sends out its scout.
pub const ordering_patience: Patience = 20_000

// This is for a search with no other tactics left. None could ever use it up.
pub const endless_patience: Patience = 1 << 55
