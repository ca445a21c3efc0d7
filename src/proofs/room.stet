// Lemmas for room_secrecy.stet. In each, the rooms `a` and `b` have become `c` and `d`.
part of room

import /src/game { recap_the_same_events, show_the_same_events, stay_alike }

proof fn follow_alike(
  a: Room,
  b: Room,
  left: Game,
  right: Game,
  from: Size,
  c: Room,
  d: Room,
  viewer: Name,
) {
  require a.guests.keys() == b.guests.keys() and a.guests.get(viewer) == b.guests.get(viewer)
  require a.dozers.has(viewer) == b.dozers.has(viewer) and a.watcher_notices == b.watcher_notices
  require look_alike(left, right, viewer) and from <= left.event_count()
  require has_followed(a, left, from, c) and has_followed(b, right, from, d)
  claim rooms_look_alike(c, d, viewer)

  show_the_same_events(left, right, viewer, from)
  prove left.is_over() == right.is_over()
  if a.guests.get(viewer) is some(before) {
    prove after_news(before, left, from, viewer) is not none
      and after_news(before, right, from, viewer) is not none
  }
}

proof fn play_alike(a: Room, b: Room, one: Change, other: Change, c: Room, d: Room, viewer: Name) {
  require rooms_look_alike(a, b, viewer) and hide_the_difference(a, b, one, other, viewer)
  require has_played(a, one, c) and has_played(b, other, d)
  claim rooms_look_alike(c, d, viewer)

  if a.game is some(left)
      and b.game is some(right)
      and outcome_of(left, one) is some(first)
      and outcome_of(right, other) is some(second) {
    stay_alike(left, right, one, other, viewer)
    follow_alike(a, b, first.game, second.game, left.event_count(), c, d, viewer)
  }
}

proof fn move_alike(
  a: Room,
  b: Room,
  name: Name,
  one: Change,
  other: Change,
  c: Room,
  d: Room,
  viewer: Name,
) {
  require rooms_look_alike(a, b, viewer) and hide_the_difference(a, b, one, other, viewer)
  require has_moved(a, name, one, c) and has_moved(b, name, other, d)
  claim rooms_look_alike(c, d, viewer)

  if a.game is some(left) and b.game is some(right) and outcome_of(left, one) is some(first) {
    stay_alike(left, right, one, other, viewer)
    if first.refusal is none { play_alike(a, b, one, other, c, d, viewer) }
  }
}

proof fn leave_alike(a: Room, b: Room, name: Name, c: Room, d: Room, viewer: Name) {
  require rooms_look_alike(a, b, viewer)
    and hide_the_difference(a, b, :leave(name), :leave(name), viewer)
  require has_left(a, name, c)
    and has_left(b, name, d)
    and a.guests.has(name)
    and b.guests.has(name)
  claim rooms_look_alike(c, d, viewer)

  if without_guest(a, name) is some(left) and without_guest(b, name) is some(right) {
    prove left.guests.keys() == right.guests.keys()
    prove a.guests.has(viewer) == b.guests.has(viewer)
    prove left.guests.has(viewer) == (viewer != name and a.guests.has(viewer))
    prove right.guests.has(viewer) == left.guests.has(viewer)
    prove left.guests.get(viewer) == right.guests.get(viewer) by { cases left.guests.has(viewer) }
    prove rooms_look_alike(left, right, viewer)
    if left.game is not none {
      play_alike(left, right, :leave(name), :leave(name), c, d, viewer)
    }
  }
}
