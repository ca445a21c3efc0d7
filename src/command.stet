// Reads the lines that players type.
import ./family { Catch, Chain, Relative }
import ./game { Voice }
import ./habit { Habit, Length }
import ./name { Name }

pub type Command =
  | join(table_name: Name, name: Name)
  | start
  | tell(voice: Voice, caught: Catch, chain: Chain)
  | hunch(relative: Relative, habit: Habit)
  | bid(length: Length)
  | notes
  | help
  | who
  | quit

// Why a line isn't a command.
pub type Mistake =
  | unknown_command
  | bad_join
  | bad_catch
  | bad_relative
  | bad_chain
  | bad_hunch
  | bad_habit
  | bad_bid
  | line_too_long

// Returns none for a blank line. Capital letters are read as small ones.
pub fn parse(line: [u8]) -> Command? {
  text = line.lower_ascii().utf8_lossy()
  words = text.words().list()
  match words {
    [] => none
    ["join", table_name, name] => :join(parse_name(table_name), parse_name(name))
    ["join", ..] => fail Mistake.bad_join
    ["start"] => :start
    ["whisper", ..] => parse_telling(:whisper, words[1..])
    ["share", ..] => parse_telling(:share, words[1..])
    ["hunch", relative, habit] => :hunch(parse_relative(relative), parse_habit(habit))
    ["hunch", ..] => fail Mistake.bad_hunch
    ["bid", length] => :bid(parse_length(length) else fail Mistake.bad_bid)
    ["bid", ..] => fail Mistake.bad_bid
    ["notes"] => :notes
    ["help"] | ["?"] => :help
    ["who"] => :who
    ["quit"] => :quit
    else => fail Mistake.unknown_command
  }
}

fn parse_name(word: Str) -> Name { Name.of(word) else fail Mistake.bad_join }

fn parse_length(word: Str) -> Length? { Length.of(try word.to_int()) }

fn parse_telling(voice: Voice, words: [Str]) -> Command {
  [length, ..] = words else fail Mistake.bad_catch
  caught = Catch.of(parse_length(length) else fail Mistake.bad_catch) else fail Mistake.bad_catch
  chain = Chain.of(words[1..].map(parse_relative)) else fail Mistake.bad_chain
  :tell(voice, caught, chain)
}

// The start of a name will do.
fn parse_relative(word: Str) -> Relative {
  Relative.all.first_where(relative => relative.name.starts_with(word))
    else fail Mistake.bad_relative
}

fn parse_habit(word: Str) -> Habit {
  Habit.all.first_where(habit => habit.word == word) else fail Mistake.bad_habit
}
