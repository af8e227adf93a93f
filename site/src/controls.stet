// The launch that the player is getting ready, and what else they can do between visits.
import ./links
import ./play
import ./rules/launch { Aim, Launch, Throw }
import ./rules/top { Spin, Tip }
import ./rules/vector { Vector }
import ./sound

// The player is shown just enough of the path to plan the first bounce or two.
const foreseen_ticks = 170

// What the controls show. The player's own choice is still there after a replay.
pub live launch = play.game.scripted_launch() else @chosen
var chosen = Launch { aim: 28 }

pub live can_aim = play.game.awaits_player() and links.state is not :invitation(_)
pub live can_clear = @can_aim and play.game.can_clear()

pub var path: List<Vector> = []

task foresee {
  run while play.phase == :aiming
  restart on @launch, play.game_number, play.game.visits.size, play.game.is_floor_cleared

  @path = play.game.foresee(@launch, foreseen_ticks)
}

pub fn choose_tip(tip: Tip) { prepare(Launch { ..@launch, tip }) }
pub fn choose_spin(spin: Spin) { prepare(Launch { ..@launch, spin }) }
pub fn choose_aim(aim: Aim) { prepare(Launch { ..@launch, aim }) }
pub fn choose_throw(throw: Throw) { prepare(Launch { ..@launch, throw }) }
pub fn aim_at(target: Vector) { prepare(@launch.aimed_at(target)) }

// While a top is out, the controls go on showing how it was launched.
pub fn prepare(next: Launch) {
  if @can_aim { @chosen = next }
}

pub fn let_go() {
  if not @can_aim { return }
  sound.switch_on()
  play.launch(@launch)
  links.dismiss_message()
}

pub fn clear_away() {
  if @can_clear { play.clear_away() }
}
