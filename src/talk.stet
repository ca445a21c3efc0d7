// Handles one connection: it reads the player's lines, and sends what their table has for them.
import net
import tasks
import server/listener { Connection }
import ./command { Mistake }
import ./line_reader { LineReader, max_line_size }
import ./reunion { Seat }
import ./room { JoinRefusal }
import ./words

const max_seated_silence = 1h

pub const options: listener.Options = listener.Options {
  idle_timeout: 5m,
  read_timeout: 5m,
  shutdown_timeout: 4s,
  files_per_connection: 0,
  memory_per_connection: 128 << 10,
  limits: tasks.Limits { cpu: :per_slice(10s), memory: 4 << 20 },
}

pub fn handle_connection(edit connection: Connection) {
  connection.send("{words.greeting}\n")
  seat = find_seat(edit connection) else return connection.send("{words.farewell}\n")

  // What a silent hour leads to is up to the table, so it's timed here and not by the listener.
  // Once the table has been told, `dozes_at` is none until the guest sends something.
  connection.idle_timeout = forever
  var dozes_at: MonotonicTime? = Clock.monotonic() + max_seated_silence
  var reader = LineReader()
  loop {
    outbox = seat.take_output()
    connection.send(outbox.text)
    if outbox.is_last { return }

    connection.mark_idle()
    time_left = if dozes_at is some(time) { time - Clock.monotonic() } else { forever }
    if connection.wait_for_input_or(seat.notify(), time_left, () => seat.has_output()) is :input {
      if dozes_at is none { seat.change((edit room) => room.wake(seat.name)) }
      match reader.read(edit connection, seat) {
        :whole(line) => answer(seat, line)
        :too_long => refuse(seat, :line_too_long)
        :unfinished => {}
      }

      dozes_at = Clock.monotonic() + max_seated_silence
    } else if dozes_at is some(time) and Clock.monotonic() >= time {
      seat.change((edit room) => room.doze(seat.name))
      dozes_at = none
    }
  }
}

// A blank line gets no answer.
fn answer(seat: Seat, line: [u8]) {
  given = command.parse(line) catch mistake { return refuse(seat, mistake) } else return
  seat.change((edit room) => room.run(seat.name, given))
}

fn refuse(seat: Seat, mistake: Mistake) {
  seat.change((edit room) => room.send(seat.name, words.explain_mistake(mistake)))
}

// Talks to a newcomer until they've sat down. Returns none if they quit instead.
fn find_seat(edit connection: Connection) -> Seat? {
  loop {
    connection.mark_idle()
    line = connection.read_line(max_line_size)
    reply = {
      match command.parse(line) else continue {
        :join(table_name, name) => return reunion.join(table_name, name)
        :help => words.help()
        :quit => return none
        else => words.not_seated
      }
    } catch e {
      match e {
        Mistake(mistake) => words.explain_mistake(mistake)
        JoinRefusal(refusal) => words.explain_join_refusal(refusal)
      }
    }

    connection.send("{reply}\n")
  }
}

// The listener calls this whenever a connection ends, unless handle_connection returned normally.
pub fn send_goodbye(socket: net.Conn, reason: listener.EndReason) {
  message = match reason {
    :full => words.server_full
    :draining => words.server_stopping
    :idle => words.idle_too_long
    :too_long => words.explain_mistake(:line_too_long)
    :stopped(_) | :closed | :aborted => return
  }

  _ = Net.write(socket, "{message}\n")
}
