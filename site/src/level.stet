// A throttle, by the number of the key that holds it.
pub type Level = Int where 1 <= it <= 9

// The keys and the trials both use this, since a trial has to ride just as its key does.
pub fn throttle_of(level: Level) -> F32 { F32(level) / 9 }
