// Why the hall or a room turns a command down. An illegal step gets a stance.Misstep instead.
pub table Refusal | reason: Str {
  not_seated      | "you aren't in a room. Type join"
  already_seated  | "you're already in a room. Type leave first"
  room_is_full    | "that room is full. Type rooms to find another, or join ROOM to make one"
  room_is_busy    | "that room is in the middle of a game. Type rooms to find another, or join ROOM to make one"
  no_free_seat    | "every seat is taken"
  too_many_joins  | "too many have joined that room just now. Try again in a minute"
  too_few_players | "a game needs at least two players"
  already_started | "the game has already started"
  not_a_computer  | "that isn't a computer giant in this room"
  no_game         | "there's no game yet. Type start when everyone is here"
  not_your_turn   | "it isn't your turn"
}
