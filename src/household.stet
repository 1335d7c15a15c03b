// A home as plain values, with nothing about accounts or storage.

// All that only the parent decides.
pub data Setup {}
