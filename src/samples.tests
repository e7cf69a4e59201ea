// The phrase table that comes with the relay, for the other tests.
import ./phrases

pub const table_file: [u8] = embed "../phrases.csv"

pub fn table() -> phrases.Table { phrases.parse(table_file.utf8_lossy()) }
