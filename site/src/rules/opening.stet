// How one game takes another's place, and what that does to a game that a friend has sent.
import ./album { Entry }
import ./game { Game }
import ./houses { House }
import ./itinerary { Itinerary }

// The ways that a game can begin. A retry begins with some of its visits already made.
pub type Opening =
  | fresh(House)
  | replay(Itinerary)
  | retry(itinerary: Itinerary, visits_made: Int)
  | link(Itinerary?)
  | challenge(Entry)

// A link that holds no game gets a new one in `house`, where the player already is.
pub fn Opening.game(self, house: House) -> Game {
  match self {
    :fresh(chosen) => Game(chosen)
    :replay(itinerary) => Game.replay(itinerary)
    :retry(itinerary, visits_made) => Game.after(itinerary, visits_made)
    :link(found) => Game(found?.house else house)
    :challenge(sent) => Game(sent.itinerary.house)
  }
}

// What has come of the latest link.
pub type LinkState =
  // There has been none, or the player has moved on.
  | idle
  // It held no game, and the page says so until the next launch or game.
  | broken
  // Its game is on offer, in place of the launch controls.
  | invitation(Entry)
  // The player has taken that up, and plays against its score from one game to the next.
  | challenge(score_to_beat: Int)

// `house` is that of the game which is giving way.
pub fn LinkState.after(self, opening: Opening, house: House) -> LinkState {
  match opening {
    :link(some(itinerary)) => :invitation(Entry(itinerary))
    :link(none) => :broken
    :challenge(sent) => :challenge(sent.score)
    :fresh(chosen) if chosen != house => :idle
    :retry(_, _) => if self is :challenge(_) { self } else { :idle }
    :fresh(_) | :replay(_) => if self is :broken { :idle } else { self }
  }
}

// The friend's game, unless a replay is showing in its place. The end of its own replay brings it
// back at once, but any other replay has an ending to show first.
pub fn LinkState.shown_invitation(self, game: Game) -> Entry? {
  :invitation(sent) = self else return none
  has_been_watched = game.script == sent.itinerary and game.phase() == :finished
  if has_been_watched or not game.is_replay() { sent } else { none }
}
