// Finds where a scrap of sound came from, by trying it against every place on every record.
import { execFileSync } from "node:child_process";

export const turn = 86_400;

const printed = execFileSync("stet", ["run", "dev/pressings.stet"], { maxBuffer: 1 << 24 });
const records = String(printed).trim().split("\n").map((line) => {
  const [title, ...samples] = line.split(",");

  // With two turns end to end, a scrap can cross the groove's seam.
  return { title, groove: Float32Array.from([...samples, ...samples], Number) };
});

// The samples that would have been heard at normal speed.
function slowedBy(pace, heard) {
  return Float32Array.from({ length: Math.floor((heard.length - 1) * pace) }, (_, index) => {
    const whole = Math.floor(index / pace);
    return heard[whole] + (heard[whole + 1] - heard[whole]) * (index / pace - whole);
  });
}

// The closest match, for a scrap that was played at `pace` times normal speed, one way or the other.
// `likeness` is 1 for the same sound, and `position` is where the needle was at the scrap's end.
export function identify(heard, pace) {
  let best = { likeness: 0 };
  for (const way of [1, -1]) {
    const scrap = slowedBy(pace, heard);
    if (way < 0) scrap.reverse();
    const scrapPower = scrap.reduce((sum, sample) => sum + sample * sample, 0);
    if (scrapPower < 1) return best;

    for (const { title, groove } of records) {
      for (let start = 0; start < turn; start++) {
        let both = 0;
        let groovePower = 0;
        for (let i = 0; i < scrap.length; i++) {
          both += scrap[i] * groove[start + i];
          groovePower += groove[start + i] * groove[start + i];
        }

        const likeness = both / Math.sqrt(scrapPower * groovePower);
        if (likeness > best.likeness) best = { likeness, title, way, position: way > 0 ? start + scrap.length : start };
      }
    }
  }

  return best;
}
