// The first byte of each kind of entry. formats.stet and the tests' model spell these numbers out
// for themselves, so that a slip here can't change what they check.

pub const results: u8 = 0

pub const fill: u8 = 1
pub const add: u8 = 2
pub const scale: u8 = 3
pub const duplicate: u8 = 4
pub const sort: u8 = 5
pub const transfer: u8 = 6
pub const sum: u8 = 7
pub const digest: u8 = 8

pub const bare_cut: u8 = 9
