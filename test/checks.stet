// What the scripts that time large inputs share.

// Each case takes a few seconds at most, and would take hours if its time were quadratic.
pub const time_limit = 60s

// A script fails with one of these.
pub data Mistake { what: Text }
