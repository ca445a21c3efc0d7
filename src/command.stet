// Reads the lines that players type.
import ./name { Name }

pub type Command = join(table_name: Name, name: Name) | who | quit

// Why a line isn't a command.
pub type Mistake = unknown_command | bad_join | line_too_long

// Returns none for a blank line. Capital letters are read as small ones.
pub fn parse(line: [u8]) -> Command? {
  text = line.lower_ascii().utf8_lossy()
  match text.words().list() {
    [] => none
    ["join", table_name, name] => :join(parse_name(table_name), parse_name(name))
    ["join", ..] => fail Mistake.bad_join
    ["who"] => :who
    ["quit"] => :quit
    else => fail Mistake.unknown_command
  }
}

fn parse_name(word: Str) -> Name { Name.of(word) else fail Mistake.bad_join }
