// All the sounds are made on the spot, from plain tones.
import browser
import storage
import ./rules/visit { Event, faintest_noticed_kick }

live muted = storage.slot("muted", false)
pub live is_muted = @muted.value

type Speaker { context: AudioContext, hum: OscillatorNode, hum_volume: GainNode }

var speaker: Speaker? = none

pub fn toggle_mute() { @muted.set(not @is_muted) }

// A browser allows sound only after a click or a key press, so each launch calls this.
pub fn switch_on() {
  if @speaker is not none or not window.supports("AudioContext") { return }
  context = AudioContext()
  hum = OscillatorNode(context, type: :triangle)
  hum_volume = GainNode(context, gain: 0.0)
  hum.connect(hum_volume)
  hum_volume.connect(context.destination)
  hum.start()
  @speaker = Speaker { context, hum, hum_volume }
}

// The hum falls with the spin, and throbs with the wobble. It dies away unless this is called again
// soon, so a hidden tab goes quiet.
pub fn hum(spin_rate: F64, throb: F64) {
  if @is_muted { return }
  out = @speaker else return
  (now, volume) = (out.context.current_time, out.hum_volume.gain)
  out.hum.frequency.set_target_at_time(60.0 + 170.0 * spin_rate + 12.0 * throb, now, 0.03)
  volume.cancel_scheduled_values(now)
  volume.set_target_at_time(0.03 * (1.0 + throb), now, 0.03)
  volume.set_target_at_time(0.0, now + 0.15, 0.05)
}

pub fn announce(event: Event) {
  if @is_muted { return }
  context = @speaker?.context else return
  for note in notes_for(event) { play_note(context, note) }
}

// Times are in seconds. The pitch slides to `bend` times what it starts at.
data Note { pitch: F64, length: F64, volume: F64, delay: F64 = 0.0, bend: F64 = 1.0 }

fn notes_for(event: Event) -> List<Note> {
  match event {
    :kick(_, push) => knock(push.length())
    :pin_fell(_, value) if value < 0 => [Note { pitch: 170.0, length: 0.5, volume: 0.3, bend: 0.6 }]
    :pin_fell(_, value) => chime(value)
    :chinchilla_woke => List.filled_by(3, i => {
      Note { pitch: 1500.0, length: 0.13, volume: 0.13, delay: 0.16 * F64(i), bend: 1.6 }
    })
    :rim_down => List.filled_by(9, i => {
      delay = 0.7 * (1.0 - 0.8.powi(i))
      Note { pitch: 330.0, length: 0.05, volume: 0.2 * 0.8.powi(i), delay, bend: 0.6 }
    })
  }
}

// A top that's crawling along a wall gets a great many tiny kicks, which would only buzz.
fn knock(speed: F64) -> List<Note> {
  if speed < faintest_noticed_kick { return [] }
  [Note { pitch: 380.0 + speed, length: 0.07, volume: min(0.05 + speed / 900.0, 0.3), bend: 0.45 }]
}

// The better the pin, the further its chime climbs.
fn chime(value: Int) -> List<Note> {
  pitches = [523.25, 659.25, 783.99, 1046.5, 1318.5]
  count = 1 + [10, 25, 50, 100].count(step => value >= step)
  List.filled_by(count, i => Note {
    pitch: pitches[i],
    length: 0.5,
    volume: 0.13,
    delay: 0.07 * F64(i),
  })
}

fn play_note(context: AudioContext, note: Note) {
  start = context.current_time + note.delay
  end = start + note.length
  tone = OscillatorNode(context, type: :triangle)
  tone.frequency.set_value_at_time(note.pitch, start)
  tone.frequency.exponential_ramp_to_value_at_time(note.pitch * note.bend, end)
  volume = GainNode(context)
  volume.gain.set_value_at_time(note.volume, start)
  volume.gain.exponential_ramp_to_value_at_time(0.001, end)
  tone.connect(volume)
  volume.connect(context.destination)
  tone.start(start)
  tone.stop(end)
}
