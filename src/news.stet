// The words in which a room tells its people what has happened. src/view.stet draws the game.
import ./foot { Foot }
import ./giant { Giant }
import ./seat { Seat }
import ./view

pub type PassReason = by_choice | out_of_time

pub const farewell = "You leave the room.\n"
pub const game_begins = "The giants come to the plain.\n"

pub fn welcome(giant: Giant) -> Text { "You are {giant.title}, marked {giant.mark} on the map.\n" }

pub fn joins(seat: Seat) -> Text { "{label(seat)} joins.\n" }

pub fn leaves(giant: Giant) -> Text { "{giant.title} leaves.\n" }

pub fn takes_over(seat: Seat) -> Text { "{label(seat)} takes over.\n" }

pub fn stamps(giant: Giant, foot: Foot) -> Text { "{giant.title} stamps: {view.foot(foot)}.\n" }

pub fn passes(giant: Giant, reason: PassReason) -> Text {
  match reason {
    :by_choice => "{giant.title} stands still.\n"
    :out_of_time => "{giant.title} runs out of time, and stands still.\n"
  }
}

// Who is here between games, and what they can do next.
pub fn company(seats: [Seat]) -> Text {
  advice = if seats.size < 2 {
    "Waiting for another player.\nType summon to play against the computer."
  } else {
    "Type start to play."
  }

  "Here: {seats.map(label).join(", ")}. {advice}\n"
}

fn label(seat: Seat) -> Text {
  match seat.occupant {
    :person(_) => seat.giant.title
    :computer(level) => "{seat.giant.title} ({level.name} computer)"
  }
}
