// The choice of what's playing: the record, the beat, or the duck.
import icons { Icon }
import ./booth
import ./records { Record }
import ./routines

fn toggle_set(stamp: F64) {
  if booth.is_duck_playing { return booth.stop_duck() }
  booth.switch_beat(true)
  booth.start_duck(routines.ducks_set, stamp)
}

pub view Crate() {
  <div class="segmented" role="group" aria-label="Record">
    for record in Record.all {
      <button aria-pressed={record == booth.record} on.click={booth.put_on(record)}>
        {record.title}
      </button>
    }
  </div>
  <button
    class="beat"
    aria-pressed={booth.has_beat}
    on.click={booth.switch_beat(not booth.has_beat)}
  >
    <Icon name={icons.drum}/>"Beat"
  </button>
  <button class="primary set" on.click={toggle_set(event.time_stamp)}>
    <Icon name={if booth.is_duck_playing { icons.square } else { icons.play }}/>
    if booth.is_duck_playing { "Stop the duck" } else { "Let the duck play" }
  </button>
}
