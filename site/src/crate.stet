// The choice of record.
import ./booth
import ./records { Record }

pub view Crate() {
  <div class="segmented" role="group" aria-label="Record">
    for record in Record.all {
      <button aria-pressed={record == booth.record} on.click={booth.put_on(record)}>
        {record.title}
      </button>
    }
  </div>
}
