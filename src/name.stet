// The names of players and tables.

pub const max_name_size = 16

// Other players see a name, so it has nothing that could pass for a message or upset a terminal.
pub type Name = Text where 1 <= it.size <= max_name_size and it.bytes.all(is_name_byte)

fn is_name_byte(byte: u8) -> Bool { byte is 'a'..='z' | '0'..='9' | '-' | '_' }
