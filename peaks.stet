// Finds the peaks and valleys of any sequence whose items can be scored.

pub module
