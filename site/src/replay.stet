// The player's last few tries, which stay here after they've scrolled off the chart.
import ./book { Picture }
import ./scorecard
import ./words

pub view Replay() {
  <section class="replay" aria-labelledby="replay-title">
    <h2 id="replay-title">"Your last tries"</h2>
    if scorecard.tries.is_empty() {
      <p>"Push the record and pull it back, and your strokes will be taken apart here."</p>
    } else {
      <ol class="tries">
        for (attempt, drawing) in scorecard.tries key attempt.back.first {
          <li>
            <Picture drawing={drawing}/>
            <div>
              if attempt.scratch is some(scratch) {
                <b class="named">{words.title(scratch)}</b>
              } else {
                <b>"No name"</b>
              }
              <div>{words.describe(attempt.out)}</div>
              <div>{words.describe(attempt.back)}</div>
            </div>
          </li>
        }
      </ol>
    }
  </section>
}
