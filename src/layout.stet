// What the writer and the reader of a dictionary file agree on. FORMAT.md describes the file.

pub const magic: [u8] = [0x89, 'P', 'I', 'N', 'Y', 'I', 'N']
pub const version: u8 = 1
