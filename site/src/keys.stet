// The keyboard's shortcuts. The help lists these same commands.
import widgets/shortcuts { Command }
import ./clock
import ./controls
import ./covers
import ./openings
import ./play
import ./rules/launch { hardest_throw, widest_aim }
import ./rules/top { Tip }
import ./sound

pub type Action =
  | launch
  | aim(degrees: Int)
  | throw(step: Int)
  | next_tip
  | reverse_spin
  | hurry
  | clear_away
  | stop
  | new_game
  | album
  | mute

pub const commands: List<Command<Action>> = [
  Command { id: :launch, label: "Launch", keys: "l" },
  Command { id: :hurry, label: "Hurry", keys: "h" },
  Command { id: :clear_away, label: "Clear away", keys: "c" },
  Command { id: :aim(-1), label: "Aim left", keys: "left" },
  Command { id: :aim(1), label: "Aim right", keys: "right" },
  Command { id: :throw(1), label: "Throw harder", keys: "up" },
  Command { id: :throw(-1), label: "Throw softer", keys: "down" },
  Command { id: :next_tip, label: "Change the tip", keys: "t" },
  Command { id: :reverse_spin, label: "Reverse the spin", keys: "s" },
  Command { id: :stop, label: "Stop a replay", keys: "escape" },
  Command { id: :new_game, label: "Start again", keys: "n" },
  Command { id: :album, label: "Open the album", keys: "a" },
  Command { id: :mute, label: "Sound on or off", keys: "m" },
]

var listener = shortcuts.Listener()

pub fn press(event: KeyEvent) {
  chosen = @listener.press(event, commands) else return

  // Only the arrows repeat, so a key that's held down can't launch the next top too.
  if not event.repeat or chosen is :aim(_) | :throw(_) { perform(chosen) }
}

fn perform(chosen: Action) {
  next = controls.launch
  match chosen {
    :launch => controls.let_go()
    :aim(degrees) => controls.choose_aim((next.aim + degrees).clamp(-widest_aim, widest_aim))
    :throw(step) => controls.choose_throw((next.throw + step).clamp(1, hardest_throw))
    :next_tip => controls.choose_tip(Tip.all[(Int(next.tip) + 1) % Tip.all.size])
    :reverse_spin =>
      controls.choose_spin(if next.spin == :clockwise { :counterclockwise } else { :clockwise })
    :hurry => clock.toggle_hurry()
    :clear_away => controls.clear_away()
    :stop => openings.stop_replay()
    :new_game => openings.start_game(play.game.house)
    :album => covers.open(:album)
    :mute => sound.toggle_mute()
  }
}
