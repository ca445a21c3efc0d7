// One table at the reunion: who sits there, and what each of them has yet to be sent.
import ./command { Command }
import ./name { Name }
import ./words

pub const max_guests = 6
const max_outbox_size = 64 << 10  // A client that falls further behind than this is disconnected.

// Text that's waiting to be sent. If `is_last` is set, the connection ends after it.
pub data Outbox { text: Text = "", is_last: Bool = false }

pub type JoinRefusal = name_taken | table_full

pub type Room { guests: Map<Name, Outbox> = Map() }
  claim @guests.size <= max_guests

pub fn Room.new() -> Room { Room {} }

pub fn Room.is_empty(self) -> Bool { @guests.is_empty() }

pub fn Room.join(edit self, name: Name) {
  if @guests.has(name) { fail JoinRefusal.name_taken }
  if @guests.size >= max_guests { fail JoinRefusal.table_full }
  @tell_everyone(words.arrival(name))
  @guests[name] = Outbox {}
  @tell(name, words.welcome(name, @guests.keys()))
}

// Does nothing if the guest has already left.
pub fn Room.leave(edit self, name: Name) {
  if not @guests.has(name) { return }
  @guests.retain((guest, _) => guest != name)
  @tell_everyone(words.departure(name))
}

pub fn Room.run(edit self, name: Name, command: Command) {
  match command {
    :join(_, _) => @tell(name, words.already_seated)
    :who => @tell(name, words.guest_list(@guests.keys()))
    :quit => {
      @tell(name, words.farewell)
      @guests[name].is_last = true
    }
  }
}

pub fn Room.has_output(self, name: Name) -> Bool { not @guests[name].text.is_empty() }

pub fn Room.take_output(edit self, name: Name) -> Outbox { replace(edit @guests[name], Outbox {}) }

pub fn Room.tell(edit self, name: Name, message: Str) { @guests[name].add(message) }

fn Room.tell_everyone(edit self, message: Str) {
  for name in @guests.keys() { @tell(name, message) }
}

fn Outbox.add(edit self, message: Str) {
  if @is_last { return }
  @is_last = @text.size + message.size > max_outbox_size
  @text.add("{if @is_last { words.too_far_behind } else { message }}\n")
}
