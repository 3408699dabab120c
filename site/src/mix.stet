// Everything that the audio thread keeps: the needle, and the beat behind it.
import ./beat { Beat }
import ./needle { Needle }

const record_volume = 0.65
const beat_volume = 0.42

pub data Mix { pickup: Needle, drums: Beat = Beat(), has_beat: Bool = false, beat_level: F64 = 0.0 }

pub fn Mix.fill(edit self, edit block: [F32]) {
  for edit sample in block {
    record = record_volume * @pickup.next_sample()
    wanted = if @has_beat and @pickup.is_running() { beat_volume } else { 0.0 }
    @beat_level += (wanted - @beat_level).clamp(-0.002, 0.002)

    // The curve rounds off the loudest peaks, which the speaker would otherwise clip.
    sample = F32((record + @beat_level * @drums.sample_at(@pickup.time)).tanh())
  }
}
