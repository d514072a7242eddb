// The pianist plays a beat to each stroke of the pedals. That follows the rider and not the film,
// so the music gives nothing away.
import browser
import icons { Icon }
import ../rules/pace
import ./game
import ./rag

const eighths_per_turn = 4.0

// Notes are booked this many seconds ahead, so that a late timer doesn't make them stumble.
const lead_time = 0.08

var is_playing = false

// A browser allows sound only after a click, so this is made at the first one.
var audio: AudioContext? = none

pub view MusicButton() {
  <button class="ghost small" aria-pressed={@is_playing} on.click={toggle()}>
    <Icon name={if @is_playing { icons.volume_2 } else { icons.volume_x }}/><span>"Pianist"</span>
  </button>
}

fn toggle() {
  if @audio is none and window.supports("AudioContext") { @audio = AudioContext() }
  @is_playing = not @is_playing
}

task play {
  run while @is_playing

  context = @audio else return
  var due = 0.0
  loop {
    for eighth in 0..rag.length {
      due = max(due, context.current_time)
      if Window.is_visible() {
        for note in rag.notes_at(eighth) { strike(context, note, due + lead_time) }
      }

      gap = 60.0 / (eighths_per_turn * pace.cadence(game.current_pace))
      due += gap
      seconds = (due - context.current_time).clamp(0.0, gap)
      await sleep(Duration.from_ms((1000.0 * seconds).to_int_clamped()))
    }
  }
}

// Two strings, a little out of tune with each other, sound like an old upright.
fn strike(context: AudioContext, note: Int, time: F64) {
  is_in_chord = 53 <= note <= 64
  volume = GainNode(context, gain: 0.0)
  volume.gain.set_value_at_time(0.0, time)
  volume.gain.linear_ramp_to_value_at_time(if is_in_chord { 0.025 } else { 0.06 }, time + 0.005)
  volume.gain.exponential_ramp_to_value_at_time(0.0005, time + 0.6)
  volume.connect(context.destination)
  for cents in [-6.0, 6.0] {
    string = OscillatorNode(context, frequency: rag.frequency(note), detune: cents, type: :triangle)
    string.connect(volume)
    string.start(time)
    string.stop(time + 0.6)
  }
}
