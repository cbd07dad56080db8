// The sets of bytes that several modules look for.

pub const digits = ascii_set("0123456789")
pub const digits_and_colons = ascii_set("0123456789:")
pub const hex_digits = ascii_set("0123456789abcdefABCDEF")
pub const separators = ascii_set("/\\")  // between a path's names
