// Connects the mix to the browser's audio.
import browser
import sound
import ./booth
import ./groove
import ./mix { Mix }
import ./needle { Needle }
import ./strokes { Reading }

var context: AudioContext? = none
pub var has_failed = false

// What the audio thread has yet to be told.
var readings: List<Reading> = []
var frame_time = 0

// A browser allows sound only after a press or a key, and may take it away again, so each calls
// this.
pub fn wake() {
  if @context is none {
    @has_failed = not window.supports("AudioContext")
    if @has_failed { return }
    @context = AudioContext(sample_rate: groove.sample_rate)
  }

  if @context is some(audio) and audio.state != :running { resume(audio) }
}

// A request that the browser isn't ready to grant stays waiting, so it mustn't hold up the next.
action resume(audio: AudioContext) {
  restart if running

  await audio.resume() catch _ { @has_failed = true }
}

pub fn send(reading: Reading) {
  if not @has_failed { @readings.push(reading) }
}

pub fn end_frame(time: Int) { @frame_time = time }

task play {
  run while @context is not none

  audio = @context else return
  var record = booth.record
  first_pressing = booth.pressing
  var (node, output) = await sound.keep(
    audio,
    () => Mix { pickup: Needle(first_pressing) },
    Mix.fill,
  ) else {
    @has_failed = true
    return
  }

  node.connect(audio.destination)
  loop {
    if record != booth.record {
      record = booth.record
      pressing = booth.pressing
      await output.run((edit it) => it.pickup.change_record(pressing))
    }

    (news, now, has_beat, timing) = (@readings, @frame_time, booth.has_beat, booth.timing)
    @readings = []
    await output.run((edit it) => {
      it.pickup.follow(news, now)
      it.has_beat = has_beat
      it.drums.follow(timing)
    })

    await until @frame_time != now
  }
}
