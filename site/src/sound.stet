// A few plucked notes, which tell the player what has happened while their eyes are on the boat.
import browser
import storage

live setting = storage.slot("sound", true)
pub live is_on = @setting.value

// A browser allows sound only after a click or a key press, so this is made for the first note.
var audio: AudioContext? = none

// The semitones of the Hijaz scale, which is often heard in Zanzibar's taarab music.
const scale = [0, 1, 4, 5, 7, 8, 10]

pub fn toggle() { @setting.set(not @is_on) }

// Each grill is one note higher than the last.
pub fn grill_lit(count: Size) { pluck([count + 5]) }
pub fn rival_landed() { pluck([4, 1, 0]) }
pub fn player_landed() { pluck([7, 9, 11, 12, 11, 14]) }

fn pluck(degrees: [Int]) {
  if not @is_on { return }
  if @audio is none and window.supports("AudioContext") { @audio = AudioContext() }

  context = @audio else return
  for i, degree in degrees {
    semitones = 12 * (degree / scale.size) + scale[degree % scale.size]
    start = context.current_time + 0.13 * F64(i)
    tone =
      OscillatorNode(context, frequency: 146.83 * (F64(semitones) / 12.0).exp2(), type: :triangle)
    volume = GainNode(context)
    volume.gain.set_value_at_time(0.12, start)
    volume.gain.exponential_ramp_to_value_at_time(0.001, start + 1.2)
    tone.connect(volume)
    volume.connect(context.destination)
    tone.start(start)
    tone.stop(start + 1.2)
  }
}
