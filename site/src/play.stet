// The game that's being played, and the launch that the player is getting ready.
import storage
import widgets/dialog
import ./albums
import ./links
import ./paint/effect { Effect }
import ./rules/album { Placing }
import ./rules/game { FinalScore, Game }
import ./rules/houses { House }
import ./rules/launch { Aim, Launch, Throw }
import ./rules/motion { tick_seconds }
import ./rules/opening { Opening }
import ./rules/records { Records }
import ./rules/top { Spin, Tip }
import ./rules/vector { Vector }
import ./rules/visit { Event }
import ./sound

// The player is shown just enough of the path to plan the first bounce or two.
const foreseen_ticks = 170

pub var game = Game(:cottage)

// This goes up whenever one game takes another's place.
pub var game_number = 0

// What the controls show. The player's own choice is still there after a replay.
pub live launch = @game.scripted_launch() else @chosen
var chosen = Launch { aim: 28 }

pub live phase = @game.phase()
pub live can_aim = @game.awaits_player() and links.state is not :invitation(_)
pub live can_clear = @can_aim and @game.can_clear()
pub live can_stop = @game.is_replay() and @phase != :finished

live records = storage.slot("records", Records {})

// No finished game is left waiting for its score to be entered.
tested claim @game.is_handed_in == (@phase == :finished and not @game.is_replay())

// Whether the game that has just finished beat an earlier best, and how it did in the album.
pub var is_new_best = false
pub var placing: Placing? = none

pub fn best_in(house: House) -> Int? { @records.value.best_in(house) }

// The spin that's left in the top, or that the next one will start with.
pub live spin_percent = match @game.visits.last() {
  some(visit) if @phase != :aiming => visit.top.stamina().ceil_div(10)
  else => @launch.top().stamina().ceil_div(10)
}

// Hurrying only runs the clock faster, so it changes nothing about where a top goes.
pub var is_hurrying = false

pub var path: List<Vector> = []

task foresee {
  run while @phase == :aiming
  restart on @launch, @game_number, @game.visits.size, @game.clearings

  @path = @game.foresee(@launch, foreseen_ticks)
}

pub var effects: List<Effect> = []

// What's open over the house.
pub type Cover = help | album

pub var cover: Cover? = none

pub fn open(cover: Cover) { @cover = cover }
pub fn uncover() { @cover = none }

// Time that has passed, but doesn't yet add up to a tick.
var spare_seconds = 0.0

// The game always moves in whole ticks, so a launch takes the same path at any frame rate.
pub fn pass_time(seconds: F64) {
  // The game waits behind whatever covers it, including the question of whether to give it up.
  if @cover is not none or start.running { return }

  @spare_seconds += if @is_hurrying and @phase == :spinning { seconds * 4.0 } else { seconds }
  while @spare_seconds >= tick_seconds {
    @spare_seconds -= tick_seconds
    for event in @game.step() { notice(event) }
    @game.follow_script()
  }

  if @game.hand_in() is some(final) { keep_score(final) }

  if @game.visits.last() is some(visit) and not visit.is_over() {
    sound.hum(visit.top.spin_rate(), visit.tilt() * visit.wobble.sin())
  }

  clock = @game.clock
  @effects.retain(effect => not effect.has_faded(clock))
}

fn notice(event: Event) {
  sound.announce(event)
  @effects.push(Effect { event, tick: @game.clock })
}

fn keep_score(take final: FinalScore) {
  (itinerary, score) = final.open()
  @is_new_best = @records.change(it => it.enter(itinerary.house, score))
  @placing = albums.keep(itinerary)
}

pub fn choose_tip(tip: Tip) { prepare(Launch { ..@launch, tip }) }
pub fn choose_spin(spin: Spin) { prepare(Launch { ..@launch, spin }) }
pub fn choose_aim(aim: Aim) { prepare(Launch { ..@launch, aim }) }
pub fn choose_throw(throw: Throw) { prepare(Launch { ..@launch, throw }) }
pub fn aim_at(target: Vector) { prepare(@launch.aimed_at(target)) }

// While a top is out, the controls go on showing how it was launched.
fn prepare(next: Launch) {
  if @can_aim { @chosen = next }
}

pub fn let_go() {
  if not @can_aim { return }
  sound.switch_on()
  @game.launch(@launch)
  links.dismiss_message()
}

pub fn clear_away() {
  if @can_clear { @game.clear_away() }
}

pub fn toggle_hurry() { @is_hurrying = not @is_hurrying }

pub fn start_game(house: House) { start(:fresh(house)) }

pub fn stop_replay() {
  if @can_stop { start_game(@game.house) }
}

// Asks first if that would throw away a game that's under way.
pub action start(opening: Opening) {
  restart if running

  uncover()
  is_under_way = @phase != :finished and not @game.visits.is_empty() and not @game.is_replay()
  if not is_under_way or await is_given_up() { set_up(opening) }
  links.tidy_address()
}

fn is_given_up() -> Bool {
  await dialog.confirm(
    "Give up this game?",
    detail: "Its score won't be kept.",
    accept: "Give up",
    decline: "Keep playing",
  )
}

fn set_up(opening: Opening) {
  if opening is :replay(_) { sound.switch_on() }
  if opening is :retry(itinerary, visits_made) { @chosen = itinerary.launches[visits_made] }
  links.follow(opening, @game.house)
  @game = opening.game(@game.house)
  @game_number += 1
  @effects = []

  // On a phone, the button that was pressed may be far below the house.
  Window.scroll("html", 0, 0)
}
