// A few soft sounds, which are made on the spot, and the button that mutes them.
import icons { Icon }
import storage
import ./speaker { Speaker, Tone }

live is_muted = storage.slot("is-muted", false)

// Lava sounds deeper as it runs down to the sea.
pub fn pour(height: Int) {
  pitch = 130.0 * 1.12.powi(height)
  glide(pitch * 1.5, pitch, seconds: 0.22, volume: 0.16)
}

// A rumble, a rising chord for the new growth, and a call from each of the first few birds.
pub fn end_turn(birds: Int) {
  glide(110.0, 45.0, seconds: 0.9, volume: 0.2)
  for i, pitch in [392.0, 493.9, 587.3, 784.0] {
    glide(pitch, pitch, seconds: 1.2, volume: 0.04, delay: 1.0 + 0.16 * F64(i))
  }

  for i in 0..min(birds, 5) {
    pitch = 1900.0 + 300.0 * F64(i % 3)
    glide(pitch, pitch * 1.6, seconds: 0.12, volume: 0.025, delay: 1.9 + 0.14 * F64(i))
  }
}

fn glide(from: F64, to: F64, seconds: F64, volume: F64, delay: F64 = 0.0) {
  // A browser would save up the tones that come too early, and then play them all at once.
  if @is_muted.value or not Speaker.is_allowed() { return }
  Speaker.play(Tone { from, to, seconds, volume, delay })
}

pub view MuteButton() {
  <button
    class="ghost small icon"
    aria-label="Mute"
    aria-pressed={@is_muted.value}
    on.click={@is_muted.set(not @is_muted.value)}
  >
    <Icon name={if @is_muted.value { icons.volume_x } else { icons.volume_2 }}/>
  </button>
}
