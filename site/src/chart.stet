// The scrolling chart: the scratches' names, the record's curve, and the strokes with their cuts.
import ./booth
import ./cueing
import ./curve { Curve }
import ./groove
import ./pulse
import ./records { Band }
import ./routines
import ./strokes { Stroke }
import ./tape { span_ms }
import ./waveform
import ./words

// Until someone has played, the chart shows what it's for.
live is_example = booth.recent.readings.is_empty()
live shown = if @is_example { routines.rehearse([:chirp, :double_orbit]) } else { booth.recent }

live start_time = @shown.start_time()

// The stroke that's still being played is shown too.
live shown_strokes = match booth.deck.splitter.current {
  some(stroke) => @shown.strokes + [stroke]
  none => @shown.strokes
}

// How far across the chart a time is, as a percentage.
fn across(time: Int) -> F64 {
  (100.0 * F64(max(0, time - @start_time)) / F64(span_ms)).round_to(2)
}

pub view Chart() {
  live position_y = curve.y_of(groove.angle_of(@shown.readings.last()?.position else 0))

  <section id="chart" class="chart" aria-label="The record's motion">
    <div class="window">
      <div class="paper">
        <Names/>
        <svg viewBox="0 0 {span_ms} {curve.height}" preserveAspectRatio="none" aria-hidden="true">
          for band in Band.all {
            <rect
              class="lane {band.name}"
              y={curve.y_of(band.start() + band.size())}
              width={span_ms}
              height={curve.y_of(0) - curve.y_of(band.size())}
            />
          }
          if booth.has_beat and not @is_example { <Beats/> }
          <Line
            drawn={curve.through(@shown.readings, @shown.cuts_of(@shown_strokes), @start_time)}
          />
        </svg>
        <Strokes/>
      </div>
      if @is_example { <Legend/> }
    </div>
    <div class="margin">
      <span class="heading">"Scratch"</span>
      <div class="sounds">
        for band in Band.all { <Sound band={band}/> }
        <span
          class="pen"
          class.closed={not booth.deck.is_open()}
          style.top="{100.0 * F64(@position_y) / F64(curve.height)}%"
        ></span>
      </div>
      <span class="heading">"Cuts per stroke"</span>
    </div>
  </section>
}

// Any beats before the latest start went by another timing, so they aren't drawn.
view Beats() {
  live first = max(0, booth.timing.next_beat(@start_time))

  for beat in @first..booth.timing.next_beat(@shown.end_time() + 1) {
    x = booth.timing.time_of(beat) - @start_time
    <line class="tick" class.bar={beat % pulse.beats_per_bar == 0} x1={x} x2={x} y2={curve.height}/>
  }
}

view Legend() {
  <p class="legend">
    <b>"Here's one the duck did earlier."</b>
    " The curve rises as the record goes forward. It's red while the fader is closed, and each dot is a cut."
  </p>
}

pub view Line(drawn: Curve) {
  <path class="line closed" d={drawn.closed}/>
  <path class="line open" d={drawn.open}/>
  <path class="line cuts" d={drawn.cuts}/>
}

view Names() {
  <ol class="names" aria-label="Scratches">
    for i, label in @shown.labels() key i {
      left = across(label.start_time)
      <li style.left="{left}%" style.width="{across(label.last.end.time) - left}%">
        <span>{words.repeated(label.scratch, label.count)}</span>
      </li>
    }
  </ol>
}

view Strokes() {
  <ol class="strokes" aria-label="Strokes">
    for stroke in @shown_strokes key stroke.first { <StrokeCell stroke={stroke}/> }
  </ol>
}

view StrokeCell(stroke: Stroke) {
  live left = across(stroke.start.time)

  <li
    class={stroke.direction.name}
    class.has-cuts={stroke.cuts > 0}
    title={words.describe(stroke)}
    style.left="{@left}%"
    style.width="{across(stroke.end.time) - @left}%"
  >
    <span class="motion">{words.motion(stroke.mover, stroke.direction)}</span>
    " "
    <b>{stroke.cuts}</b>
  </li>
}

fn outline(band: Band, pressing: groove.Groove) -> Text {
  var path = "M0 0"
  for step, (_, level) in waveform.profile(pressing, band) {
    path.add("L{level.to_fixed(2)} {-step}")
  }

  path + "H0Z"
}

// A band's sound, drawn on its side at the height where the curve plays it. A tap cues it.
view Sound(band: Band) {
  live degrees = band.size() / groove.degree

  <button
    class="sound plain {band.name}"
    aria-label="Cue {booth.record.sound_name(band)}"
    style.flex-grow={@degrees}
    on.pointerdown={cueing.follow_tap(band, :press, event)}
    on.pointerup={cueing.follow_tap(band, :release, event)}
    on.click={cueing.follow_tap(band, :click, event)}
  >
    <svg viewBox="0 {-@degrees} 1 {@degrees}" preserveAspectRatio="none" aria-hidden="true">
      <path d={outline(band, booth.pressing)}/>
    </svg>
    <span>{booth.record.sound_name(band)}</span>
    <kbd>{Int(band) + 1}</kbd>
  </button>
}
