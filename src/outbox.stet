// The text that one connection has yet to be sent, and what happens when it falls behind.
import ./words

pub const max_outbox_size = 64 << 10  // A client that falls further behind is disconnected.
const max_size_for_notices = max_outbox_size / 2

pub data Outbox {
  text: Text = "",        // This is waiting to be sent.
  is_last: Bool = false,  // If this is set, the connection ends after the text.
}

// Anyone can come and go as often as they like, so that mustn't cut a guest off, or take the last
// 32 KB of their outbox. That's enough for the text of several games.
pub spec fn leaves_room_for_game(before: Outbox, after: Outbox) -> Bool {
  after.is_last == before.is_last
    and after.text.size <= max(before.text.size, max_outbox_size - (32 << 10))
}

pub fn Outbox.add(edit self, message: Str) {
  if @is_last { return }
  @is_last = @text.size + message.size > max_outbox_size
  @text.add("{if @is_last { words.too_far_behind } else { message }}\n")
}

// Adds something that a guest can play without. One who is far behind misses it, or a flood of such
// notices could cost them their seat.
pub fn Outbox.add_unless_behind(edit self, notice: Str) {
  claim leaves_room_for_game(old self, self)

  if @text.size + notice.size < max_size_for_notices { @add(notice) }
}

pub fn Outbox.add_goodbye(edit self, message: Str) {
  @add(message)
  @is_last = true
}

// `is_last` stays set, so a goodbye can't be taken back while it's being sent.
pub fn Outbox.drain(edit self) -> Outbox {
  Outbox { text: replace(edit @text, ""), is_last: @is_last }
}
