// The tables that all connections share. A change runs on a draft, so if it fails or panics, the
// table stays as it was and the other connections carry on.
import clock { Rerunnable }
import shared_state { SharedState, Table, Visitor }
import tasks
import ./name { Name }
import ./outbox { Outbox }
import ./room { Room }

const clock_interval = 250ms
const table_changed = tasks.Notify.new()

pub shared port Shared = SharedState<Reunion>

// A table exists only while someone sits at it, so the listener's limit on connections bounds this.
pub type Reunion { rooms: Table<Name, Room> = Table() }

fn Reunion.visit_tables(edit self, edit visitor: Visitor) { @rooms.visit(edit visitor) }

pub fn new() -> SharedState<Reunion> { shared_state.new(Reunion {}, Reunion.visit_tables) }

// A connection's place at a table. It's given up however the connection ends.
pub unique type Seat { table_name: Name, pub readonly name: Name } cleanup leave(table_name, name)

pub fn join(table_name: Name, name: Name) -> Seat {
  change_room(table_name, (edit room) => room.join(name))
  Seat { table_name, name }
}

fn leave(table_name: Name, name: Name) { change_room(table_name, (edit room) => room.leave(name)) }

pub fn Seat.change(self, change: pure fn(edit Room) allowing Rerunnable) {
  change_room(@table_name, change)
}

// This is woken whenever there may be output for the seat.
pub fn Seat.notify(self) -> tasks.Notify { table_changed.derive_from_text(@table_name) }

pub fn Seat.has_output(self) -> Bool {
  shared_state.read(Shared, reunion => reunion.rooms.at(@table_name).has_output(@name))
}

pub fn Seat.take_output(self) -> Outbox {
  shared_state.change(
    Shared,
    (reunion, _) => reunion.rooms.at_to_edit(@table_name).take_output(@name),
  )
}

// Moves on each game whose time has run out, until the server stops.
pub fn keep_time() {
  while tasks.sleep(clock_interval) is :woke {
    now = Clock.monotonic()
    overdue = shared_state.read(
      Shared,
      reunion => reunion.rooms.keys_where((_, room) => room.is_overdue(now)),
    )
    for table_name in overdue {
      // A panic at one table mustn't end the server.
      tasks.isolated(() => change_room(table_name, (edit room) => room.check_clock())) catch why {
        Log.line("couldn't move the game on at table {table_name}: {why}")
      }
    }
  }
}

// Changes a table and wakes its guests. It sets up a table that's new, and clears an empty one
// away.
fn change_room<E>(table_name: Name, change: pure fn(edit Room) fails E allowing Rerunnable) {
  shared_state.change(Shared, (reunion, tx) => {
    edit room = reunion.rooms.get_or_insert(table_name, Room())
    change(edit room)
    if room.is_empty() { reunion.rooms.remove(table_name) }
    tx.wake_all(table_changed.derive_from_text(table_name))
  })
}
