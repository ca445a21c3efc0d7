// Handles one connection: it reads the player's lines, and sends what their table has for them.
import net
import tasks
import server/listener { Connection }
import ./command { Mistake }
import ./line_reader { Line, LineReader, max_line_size }
import ./reunion { Seat }
import ./room { JoinRefusal }
import ./silent_hour { SilentHour }
import ./words

pub const options: listener.Options = listener.Options {
  idle_timeout: 5m,
  read_timeout: 5m,
  shutdown_timeout: 4s,
  files_per_connection: 0,
  memory_per_connection: 128 << 10,
  limits: tasks.Limits { cpu: :per_slice(10s), memory: 4 << 20 },
}

pub fn handle_connection(edit connection: Connection) {
  connection.send("{words.greeting}\n")
  seat = find_seat(edit connection) else return connection.send("{words.farewell}\n")

  // The listener would close a silent connection even during a game, so the hour is timed here.
  connection.idle_timeout = forever
  var hour = SilentHour.from_now(), reader = LineReader()
  loop {
    outbox = seat.take_output()
    connection.send(outbox.text)
    if outbox.is_last { return }

    connection.mark_idle()
    woke_for =
      connection.wait_for_input_or(seat.notify(), hour.time_left(), () => seat.has_output())
    if woke_for is :input {
      hour.wake_if_dozed(seat)
      answer(seat, reader.read(edit connection, seat))
      hour = SilentHour.from_now()
    } else {
      hour.doze_if_over(seat)
    }
  }
}

fn answer(seat: Seat, line: Line) {
  match line {
    :whole(text) => {
      parsed = command.parse(text) catch mistake { return refuse(seat, mistake) }
      given = parsed else return  // The line is blank.
      seat.change((edit room) => room.run(seat.name, given))
    }
    :too_long => refuse(seat, :line_too_long)
    :unfinished => {}
  }
}

fn refuse(seat: Seat, mistake: Mistake) {
  seat.change((edit room) => room.send(seat.name, words.explain_mistake(mistake)))
}

// Talks to a newcomer until they've sat down. Returns none if they quit instead.
fn find_seat(edit connection: Connection) -> Seat? {
  loop {
    connection.mark_idle()
    line = connection.read_line(max_line_size)
    reply = {
      match command.parse(line) else continue {
        :join(table_name, name) => return reunion.join(table_name, name)
        :help => words.help()
        :quit => return none
        else => words.not_seated
      }
    } catch e {
      match e {
        Mistake(mistake) => words.explain_mistake(mistake)
        JoinRefusal(refusal) => words.explain_join_refusal(refusal)
      }
    }

    connection.send("{reply}\n")
  }
}

// The listener calls this whenever a connection ends, unless handle_connection returned normally.
pub fn send_goodbye(socket: net.Conn, reason: listener.EndReason) {
  message = match reason {
    :full => words.server_full
    :draining => words.server_stopping
    :idle => words.idle_too_long
    :too_long => words.explain_mistake(:line_too_long)
    :stopped(_) | :closed | :aborted => return
  }

  _ = Net.write(socket, "{message}\n")
}
