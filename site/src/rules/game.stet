// A game is three visits to one house. Pins that fall stay down for the visits that follow, though
// the player may clear them away.
import ./house { Plan, Wall }
import ./houses { House }
import ./itinerary { Itinerary }
import ./launch { Launch, Leg }
import ./motion { ticks_per_second }
import ./pins { Rack }
import ./vector { Vector }
import ./visit { Event, Visit }

pub const visits_in_a_game = 3

// How long a replay waits before each launch. Any clearing comes halfway through, to be seen.
const pause_ticks = ticks_per_second * 5 / 4

pub type Phase = aiming | spinning | finished

pub type Game {
  pub readonly house: House,
  pub readonly plan: Plan,
  walls: List<Wall>,
  pub readonly rack: Rack,
  pub readonly visits: List<Visit> = [],
  pub readonly clock: Int = 0,
  pub readonly is_handed_in: Bool = false,

  // Whether the floor has been cleared for the next visit, whose leg will then say so.
  pub readonly is_floor_cleared: Bool = false,

  // What a replay plays. The player's own game has none.
  pub readonly script: Itinerary? = none,
}
  // --- The setting ---
  // A game is played in one house from start to end, among the same walls.
  claim every method {
    @house == old @house and identical(@plan, old @plan) and identical(@walls, old @walls)
  }
  //
  // --- The visits ---
  // There are at most three.
  claim @visits.size <= visits_in_a_game
  // Only one top spins at a time.
  claim every i in 1..@visits.size { @visits[i - 1].is_over() }
  // No visit is taken back, and nothing reopens or rewrites one that has ended.
  claim every method {
    @visits.size >= old @visits.size and every i, visit in old @visits {
      if visit.is_over() { identical(@visits[i], visit) }
    }
  }
  // Even while its top spins, a visit keeps the launch and the clearing that it began with.
  claim every method {
    every i, visit in old @visits { @visits[i].leg == visit.leg }
  }
  //
  // --- The pins ---
  // Between visits every pin is still, so a top finds nothing on the move when it's launched.
  claim if @visits.all(visit => visit.is_over()) { @rack.pins.all(pin => pin.is_still()) }
  // The visits' own lists of pins add up to just what has been toppled.
  claim @visits.sum(visit => visit.fallen.sum()) == @rack.points
  //
  // --- Clearing ---
  // Only the player or a script clears the floor, so launching and spinning never do.
  claim every method except [clear_away, follow_script, clear_floor] {
    @clearing_count() == old @clearing_count()
  }
  // A clearing comes between two visits, and leaves no pin lying for the next.
  claim if @is_floor_cleared {
    @visits.size < visits_in_a_game
      and @visits.all(visit => visit.is_over())
      and not @rack.has_lying_pins()
  }
  // No pin leaves the house unless a clearing is on record.
  claim if @clearing_count() == 0 { not @rack.pins.any(pin => pin.is_cleared()) }
  // None comes back.
  claim every method {
    every i, pin in old @rack.pins {
      if pin.is_cleared() { @rack.pins[i].is_cleared() }
    }
  }
  //
  // --- Replays ---
  // A replay never turns into the player's own game, or into another replay.
  claim every method { @script == old @script }
  // It makes just the launches and clearings of its script, and is never handed in.
  claim if @script is some(script) {
    script.house == @house
      and not @is_handed_in
      and every i, visit in @visits { keeps_to(visit.leg, script.legs[i]) }
  }
  // That goes for a clearing whose launch is still to come, too.
  claim if @script is some(script) and @is_floor_cleared {
    script.legs[@visits.size].is_after_clearing
  }
  //
  // --- Handing in ---
  // Only a finished game is handed in, so an unfinished one never counts.
  claim if @is_handed_in {
    @visits.size == visits_in_a_game and @visits.all(visit => visit.is_over())
  }
  // Nothing else sets or resets that, so a game can't count twice.
  claim every method except [hand_in] { @is_handed_in == old @is_handed_in }

spec fn Game.clearing_count(self) -> Int {
  @visits.count(visit => visit.leg.is_after_clearing) + (if @is_floor_cleared { 1 } else { 0 })
}

// A leg goes as it was planned, except that no clearing is made where no pin is lying.
spec fn keeps_to(made: Leg, planned: Leg) -> Bool {
  made.launch == planned.launch and (planned.is_after_clearing or not made.is_after_clearing)
}

pub fn Game.new(house: House) -> Game {
  claim result.house == house and result.visits.is_empty() and not result.is_handed_in
  claim not result.is_replay()

  // It's set up just as the house's plan says.
  claim identical(result.plan, house.plan()) and identical(result.walls, result.plan.obstacles())
  claim identical(result.rack, Rack(result.plan.spots))

  plan = house.plan()
  Game { house, walls: plan.obstacles(), rack: Rack(plan.spots), plan }
}

pub fn Game.replay(script: Itinerary) -> Game {
  claim identical(result, Game { ..Game(script.house), script })

  Game { ..Game(script.house), script }
}

pub fn Game.is_replay(self) -> Bool { @script is not none }

// The game as it stands once its first few visits have been played out. Whether to clear the floor
// for the next is left to the player.
pub fn Game.after(itinerary: Itinerary, visits_made: Int = visits_in_a_game) -> Game {
  require 0 <= visits_made <= visits_in_a_game
  claim result.house == itinerary.house and not result.is_replay() and not result.is_handed_in
  claim result.visits.size == visits_made and result.visits.all(visit => visit.is_over())
  claim every i, visit in result.visits { keeps_to(visit.leg, itinerary.legs[i]) }
  claim not result.is_floor_cleared

  // A launch that came after a clearing finds no pin lying.
  claim before Game.launch(game, _) {
    if itinerary.legs[game.visits.size].is_after_clearing { not game.rack.has_lying_pins() }
  }

  var game = Game(itinerary.house)
  for made in 0..visits_made {
    invariant game.visits.size == made and game.phase() != :spinning and not game.is_floor_cleared
    invariant every i, visit in game.visits { keeps_to(visit.leg, itinerary.legs[i]) }

    leg = itinerary.legs[made]
    if leg.is_after_clearing { game.clear_away() }
    game.launch(leg.launch)
    while game.phase() == :spinning { _ = game.step() }
  }

  game
}

// Only playing it can tell whether each of its clearings has a pin to clear.
pub fn can_be_played(itinerary: Itinerary) -> Bool {
  not itinerary.legs.any(leg => leg.is_after_clearing)
    or Game.after(itinerary).itinerary() == itinerary
}

pub fn Game.phase(self) -> Phase {
  claim (result == :finished) == (@visits.count(visit => visit.is_over()) == 3)

  if @visits.last() is some(visit) and not visit.is_over() { return :spinning }
  if @visits.size < visits_in_a_game { :aiming } else { :finished }
}

pub fn Game.score(self) -> Int {
  claim result == @rack.points - 50 * @visits.count(visit => visit.woke_chinchilla)

  @visits.sum(visit => visit.points())
}

// There's none until the last top has been launched.
pub fn Game.itinerary(self) -> Itinerary? {
  claim (result is none) == (@visits.size < 3)
  claim if result is some(itinerary) {
    itinerary.house == @house and every i, visit in @visits { itinerary.legs[i] == visit.leg }
  }

  [first, second, third] = @visits else return none
  Itinerary { house: @house, legs: [first.leg, second.leg, third.leg] }
}

// Once she's woken, she stays up until the next launch.
pub fn Game.is_chinchilla_awake(self) -> Bool { @visits.last()?.woke_chinchilla else false }

pub fn Game.awaits_player(self) -> Bool {
  claim result == (@phase() == :aiming and @script is none)

  @phase() == :aiming and not @is_replay()
}

pub fn Game.launch(edit self, launch: Launch) {
  // Once a top is on its way, and all through a replay, the player can only watch.
  claim if not old @awaits_player() { identical(self, old self) }
  claim if old @awaits_player() {
    @phase() == :spinning and @visits.size == old @visits.size + 1
  }

  // The new top is the one that the launch gives, so it has the chosen tip and spin.
  claim if old @awaits_player() {
    visit = @visits[@visits.size - 1]
    visit.leg == Leg { launch, is_after_clearing: old @is_floor_cleared }
      and identical(visit.top, launch.top())
  }

  claim identical(@rack, old @rack)

  if @awaits_player() { @send_top(launch) }
}

fn Game.send_top(edit self, launch: Launch) {
  require @phase() == :aiming
  proved require if @script is some(script) { launch == script.legs[@visits.size].launch }

  @visits.push(Visit(Leg { launch, is_after_clearing: @is_floor_cleared }))
  @is_floor_cleared = false
}

pub fn Game.can_clear(self) -> Bool {
  claim result == (@phase() == :aiming and @script is none and @rack.has_lying_pins())

  @awaits_player() and @rack.has_lying_pins()
}

pub fn Game.clear_away(edit self) {
  claim if not old @can_clear() { identical(self, old self) }
  claim if old @can_clear() { @is_floor_cleared and not @rack.has_lying_pins() }

  // It's free, and leaves the standing pins, the trails and the chinchilla as they were.
  claim @score() == old @score()
  claim identical(self, Game { ..old self, rack: @rack, is_floor_cleared: @is_floor_cleared })
  claim every i, pin in old @rack.pins {
    if pin.is_down() { @rack.pins[i].is_down() } else { identical(@rack.pins[i], pin) }
  }

  if @awaits_player() { @clear_floor() }
}

fn Game.clear_floor(edit self) {
  require @phase() == :aiming
  proved require if @script is some(script) { script.legs[@visits.size].is_after_clearing }

  if not @rack.has_lying_pins() { return }
  @rack.clear_away()
  @is_floor_cleared = true
}

// In a replay, the launch that's coming, or that of the top that's out.
pub fn Game.scripted_launch(self) -> Launch? {
  script = try @script
  script.legs[if @phase() == :aiming { @visits.size } else { @visits.size - 1 }].launch
}

// Makes a replay's next clearing or launch, if it has paused for long enough.
pub fn Game.follow_script(edit self) {
  claim if not @is_replay() { identical(self, old self) }
  claim if @clearing_count() == old @clearing_count() { identical(@rack, old @rack) }
  claim @score() == old @score()

  // A launch that came after a clearing finds no pin lying.
  claim if @script is some(script) and @visits.size > old @visits.size {
    if script.legs[old @visits.size].is_after_clearing { not @rack.has_lying_pins() }
  }

  script = @script else return
  if @phase() != :aiming { return }
  paused = @clock - (@visits.last()?.last_tick else 0)
  leg = script.legs[@visits.size]
  if leg.is_after_clearing and paused >= pause_ticks / 2 { @clear_floor() }
  if paused >= pause_ticks { @send_top(leg.launch) }
}

pub fn Game.step(edit self) -> List<Event> {
  claim @rack.follows(old @rack)

  // While a top spins, each step is one more tick of the same visit.
  claim @visits.size == old @visits.size
  claim if old @phase() == :spinning {
    @visits[@visits.size - 1].ticks == (old @visits)[@visits.size - 1].ticks + 1
  }

  // That tick is played among the game's own walls, and beside its own basket.
  claim before Visit.step(_, plan, walls, _, _) {
    identical(plan, old @plan) and identical(walls, old @walls)
  }

  // A waking is never taken back, so nor is its penalty.
  claim every i, visit in old @visits {
    if visit.woke_chinchilla { @visits[i].woke_chinchilla }
  }

  // Once the rim is down, nothing moves and nothing scores.
  claim if old @phase() != :spinning { identical(self, Game { ..old self, clock: @clock }) }

  @clock += 1
  if @phase() != :spinning { return [] }
  @visits[@visits.size - 1].step(@plan, @walls, edit @rack, @clock)
}

// A finished game and its score, on their way to the records. It can't be copied or dropped.
pub unique type FinalScore {
  pub readonly itinerary: Itinerary,
  pub readonly score: Int,
} must finish

// Gives up the final score, the first time that it's asked for once the game has finished.
// A replay has none to give.
pub fn Game.hand_in(edit self) -> FinalScore? {
  spec counts = old @phase() == :finished and old @script is none
  claim (result is not none) == (counts and not old @is_handed_in)
  claim if result is some(final) { final.itinerary == @itinerary() and final.score == @score() }
  claim identical(self, Game { ..old self, is_handed_in: counts })

  if @phase() != :finished or @is_replay() or @is_handed_in { return none }
  @is_handed_in = true
  FinalScore { itinerary: try @itinerary(), score: @score() }
}

pub fn FinalScore.open(take self) -> (Itinerary, Int) {
  claim result == (@itinerary, @score)

  FinalScore { itinerary, score } = take self
  (itinerary, score)
}

// Where a top would go in its first `ticks`, if it were launched now.
pub fn Game.foresee(self, launch: Launch, ticks: Int) -> List<Vector> {
  var visit = Visit(Leg { launch }), rack = copy @rack
  while visit.ticks < ticks and not visit.is_over() {
    _ = visit.step(@plan, @walls, edit rack, @clock)
  }

  visit.trail
}
