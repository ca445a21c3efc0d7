// Reads a seated guest's lines, without keeping their output waiting for one to end.
import server/listener { Connection }
import ./reunion { Seat }

pub const max_line_size = 256

pub type Line = whole(List<u8>) | too_long | unfinished

pub type LineReader {
  is_overlong: Bool = false,  // The line that's being typed is already too long.
}

pub fn LineReader.new() -> LineReader { LineReader {} }

// A line is `:unfinished` if there's output to send before it ends, or while it's being thrown
// away. One that's too long is reported once, when it ends.
pub fn LineReader.read(edit self, edit connection: Connection, seat: Seat) -> Line {
  line = connection.read_line_or(
    max_line_size,
    seat.notify(),
    () => seat.has_output(),
  ) catch :too_long {
    // One byte of the line is kept, so that the listener goes on timing it as unfinished.
    connection.skip(connection.buffered().find_or_end('\n') - 1)
    @is_overlong = true
    return :unfinished
  } else return :unfinished

  if replace(edit @is_overlong, false) { :too_long } else { :whole(line) }
}
