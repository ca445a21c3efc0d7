// What the server says outside a game's own story. A message has no newline at its end.
import ./command { Mistake }
import ./family { Relative, max_catch, min_tellers }
import ./game { Refusal }
import ./grandfather { close_margin }
import ./habit { Habit }
import ./hunch { Merit }
import ./name { Name, max_name_size }
import ./room { JoinRefusal, max_guests }
import ./score { points_for, points_for_share }

pub const greeting = """
  ><(((('>   IT WAS THIS BIG   <'))))><
  Welcome to the family reunion. To sit down, type: join TABLE NAME
  Friends who name the same table play together. For the rules, type: help
  """

pub const farewell = "Goodbye, and tight lines."
pub const not_seated = "! Sit down first: join TABLE NAME"
pub const already_seated = "! You already have a seat."
pub const how_to_start = "When everyone is here, type: start"
pub const watching = "A game is under way. You can watch, and play in the next one."
pub const more_notices = "People keep coming and going. To see who's here, type: who"
pub const no_game = "! No game is under way. Type: start"
pub const game_under_way = "! A game is already under way."
pub const too_far_behind = "You fell too far behind. Goodbye."
pub const server_full = "The reunion is full. Try again later."
pub const server_stopping = "The reunion is closing. Goodbye."
pub const idle_too_long = "You dozed off. Goodbye."

pub fn help() -> Text {
  """
    Each relative stretches a fish story in one secret way. On your turn, send a
    catch through a chain of them, and work out their habits from what comes back.
    Then Grandfather's fish arrives by a known chain. Bid on its true length.
      join TABLE NAME       sit down (up to {max_guests} at a table)
      start                 begin a game for everyone at the table
      whisper 17 ada bert   Ada hears 17 and tells Bert; only you hear the result
      share 17 ada bert     the same, but all hear it (+{points_for_share}); initials will do
      hunch ada double      a sealed guess at Ada's habit, one for each relative,
                            on your turn or in the bidding until you've bid:
                            +{Merit.first.points} for the first right one on her, if made on a turn,
                            +{Merit.right.points} for any other right one, {Merit.wrong.points} for a wrong one
      bid 17                +{points_for(:right)} if 17 would grow into Grandfather's tale,
                            or else +{points_for(:close)} if it's within {close_margin} of his catch
      notes                 the possible habits, and every clue that you've heard;
                            also works after a game, until the next one starts
      who, help, quit
    The "last fish mentioned" is the result of the latest share.
    Grandfather avoids tales that too many catches would grow into.
    """
}

pub fn welcome(name: Name, guests: [Name]) -> Text { "Welcome, {name}. {guest_list(guests)}" }

pub fn guest_list(guests: [Name]) -> Text { "At the table: {guests.join(", ")}." }

pub fn arrival(name: Name) -> Text { "{name} pulls up a chair." }

pub fn departure(name: Name) -> Text { "{name} has gone home." }

pub fn explain_mistake(mistake: Mistake) -> Text {
  match mistake {
    :unknown_command => "! That isn't a command. Type: help"
    :bad_join => "! Type: join TABLE NAME (each up to {max_name_size} of a-z, 0-9, - and _)"
    :bad_catch => "! Begin with a catch of 1 to {max_catch} inches, as in: share 17 ada bert"
    :bad_relative => "! The relatives are {Relative.all.map(each => each.short_name).join(", ")}."
    :bad_chain => "! Name {min_tellers} or more relatives, each just once, as in: share 17 ada bert"
    :bad_hunch => "! Name one relative and one habit, as in: hunch ada double"
    :bad_habit => "! The habits are {Habit.all.map(each => each.word).join(", ")}."
    :bad_bid => "! Bid a whole number of inches, as in: bid 17"
    :line_too_long => "! That line is too long."
  }
}

pub fn explain_join_refusal(refusal: JoinRefusal) -> Text {
  match refusal {
    :name_taken => "! Someone at that table has that name."
    :table_full => "! That table is full."
  }
}

pub fn explain_refusal(refusal: Refusal) -> Text {
  match refusal {
    :not_playing => "! You're only watching this game."
    :not_your_turn => "! It isn't your turn."
    :telling_is_over => "! It's too late for that. Grandfather's fish has arrived."
    :already_has_hunch => "! You already have a hunch about that relative."
    :too_early_to_bid => "! Grandfather's fish hasn't arrived yet."
    :already_bid => "! You've already bid."
    :bidding_is_over => "! The bidding is over."
  }
}
