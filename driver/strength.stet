// Compares the strengths of echoes. Those that are within the flicker of each other sound alike.

// An echo's strength varies by up to this much from shot to shot.
pub const flicker_db = 3

// How much louder one strength is than another, beyond what flicker accounts for.
pub fn excess_db(one_db: u8, other_db: u8) -> Int { Int(one_db) - other_db - flicker_db }

pub fn is_louder(one_db: u8, other_db: u8) -> Bool { excess_db(one_db, other_db) > 0 }

pub fn is_fainter(one_db: u8, other_db: u8) -> Bool { is_louder(other_db, one_db) }

pub fn is_as_loud(one_db: u8, other_db: u8) -> Bool { (Int(one_db) - other_db).abs() <= flicker_db }
