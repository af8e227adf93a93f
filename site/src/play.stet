// The game that's being played. Only this file can change it. The player does so through
// controls.stet, time through clock.stet, and openings.stet puts another in its place.
import ./rules/game { FinalScore, Game }
import ./rules/launch { Launch }
import ./rules/visit { Event }

pub var game = Game(:cottage)

// This goes up whenever one game takes another's place.
pub var game_number = 0

pub live phase = @game.phase()

// No finished game is left waiting for its score to be entered.
tested claim @game.is_handed_in == (@phase == :finished and not @game.is_replay())

pub fn begin(take game: Game) {
  @game = game
  @game_number += 1
}

pub fn launch(launch: Launch) { @game.launch(launch) }
pub fn clear_away() { @game.clear_away() }
pub fn hand_in() -> FinalScore? { @game.hand_in() }

pub fn tick() -> List<Event> {
  events = @game.step()
  @game.follow_script()
  events
}
