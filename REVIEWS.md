# Reviews

These have been fixed since: the first review's bugs 1 and 2, the wheel that turned the record, and the
unnoticed overshoot; and all four of the second review's bugs. The first review's bug 3 was against a
rule that has gone, since a cue now ends a stroke. The owner has chosen to leave the rest as limits,
including that review's bug 4.

## 2027-01-09, of 8ef3d79

I played the built page in headless Chromium, in real time, by mouse, keys and emulated touch. I
didn't listen to it, or try a real phone or another browser.

These were right: the cut counts of 60 scratches with random taps and cues; each cue's landing under a
moving hand; a drill with a cue after every baby and a change of record, also on a CPU slowed four
times; a drill through a stall of 1.5 s; starting a drill twice, and each way of giving it up; the
duck's set at 60 and 120; two tabs adding to one tally; storage that's full or refused; releasing
outside the record; and the keys once the focused button has gone.

### Bugs, worst first

1. **Taking the record from the duck can make up a push, and tally a scratch that wasn't played.**
   - Input: a touch screen of 344 × 882 or 912 × 1368. Switch the motor on and off, and tap "Let the
     duck play". After a second or so, put a finger on the record at nine o'clock, 60% of the way out.
     Pull back 40° without ever pushing, and hold still.
   - Right: one pull, no try and no tally, as at 390 × 800. SPEC.md names a scratch only when its
     strokes fit, and has the record move at the hand's speed.
   - Seen: the deck jumps 26 or 38 pixels down the page at the touch. The try is "Baby, Push 18°, Pull
     40°" or "Baby, Push 19°, Pull 39°", and the saved tally gains a Baby. A move of just one pixel
     after the touch turns the record about 20°.
   - The deck jumped at widths of 328 to 352 and at 912 on a touch screen, and 350 to 380 in a desktop
     window. Other fonts may shift those.

2. **A sound's name does nothing while a finger is on the fader alone.**
   - Input: a touch screen of 390 × 800, with the motor off and the record at 0°. Hold the fader with
     one finger, and tap "Wak-wak" with another, to cue in silence.
   - Right: the record goes to 270°. README.md says that a name cues its sound and that the fader works
     throughout, and a phone has no keys to use instead.
   - Seen: it stays at 0°, even after the fader is let go. The same tap works by itself.

3. **A cue in hand can change a scratch's name.**
   - Input: with a mouse and the motor off, push to 60° and pull back, in moves of 10° that are 30 ms
     apart. In the pull, leave 88 ms between the moves to 30° and to 20°. Play that with no key, and
     then with 2 pressed 82 ms into that gap.
   - Right: the same name both ways. The ticket and README.md say that it's named and tallied as if
     there had been no cue.
   - Seen: a Baby 18 times in 20 without the cue, and a Tear 19 times in 20 with it. With a gap of
     112 ms and the key at 76, it was a Tear all 20 times without, and once a Baby with.
   - It takes a stop this near the limit. README.md's "it takes a reading" hints at it, but doesn't
     say that a name can change.

4. **On a short laptop screen, "Drill it" leaves the fader out of view.**
   - Input: a window of 1093 × 525, about what a 1366 × 768 laptop has at 125%. Click "Drill it".
   - Right: the marks, the record and the fader are all in view, as README.md says.
   - Seen: the fader is wholly below the window, from 545 to 605. At 1280 × 551 and 900 × 520, about
     half of it is cut off. Its keys still work.

### For the owner to decide

README.md names the first four, and I tried each.

- On a 375 × 553 phone, a drill scrolls all four names out of view. So the player can't cue in the middle
  of a drill, which is what the ticket was for, without scrolling back.
- A tear with a stop of 88 ms is usually called a Baby, as in bug 3.
- A smooth but very slow baby, 30° each way at 15° a second, is called a Clover.
- One bad number in the saved tally or bests hides all of it, with no warning. The next scratch
  replaces the tally, and the old text is kept only under the key "tally.unread".
- While one finger holds the record, another can't press Motor, "Hold to play" or a record's name.
- Turning the mouse wheel while holding the record scrolls the page, which turned the record 22°.
- The number pad's 3 doesn't cue.

### What's called proved

I planted these slips in a copy, and every claim was still proved. README.md now allows for each.

- With the motor on and no hand, a cue overshoots by 21°. **All 230 tests passed too** (I didn't run the
  sound script), though an exact landing is one of the ticket's two musts. The code as it stands has
  no such slip.
- The deck lets no time pass for a cue in hand, so it never lands.
- The player's cues and fader moves are dropped on their way to the deck.
- The record stands still until the motor has reached full speed.
- A drill counts as finished at its first verdict.
- Saving a best first wipes all the others.
- A backspin with no hand on it counts as a scratch's pull.

## 2027-01-09, a second review, of 984cc79

I looked where the review above didn't, again in headless Chromium and in real time. I measured the
samples that reach the speaker, but didn't listen, or try a real phone or another browser. The code is
the same, so the findings above still stand.

These were right: 1,637 scratches in seven minutes, all tallied, with no growth in memory; drills of the
Drop, of Scribbles in bursts, and by the arrow keys; the deck's place through a drill at nine sizes; the
drums, about 50 ms behind the marks; the sound after a suspension, the Back button, or Escape as the first
key; a reload 50 ms after a scratch; grabbing the duck's foot; two fingers on the fader; two mouse
buttons at once; Shift and Enter with the fader; and large type on a phone.

### Bugs, worst first

1. **On a page that's scrolled to its end, a change in the lesson's checklist turns the record, and can
   tally a scratch that wasn't played.**
   - Input: a window of 1920 × 950, with a mouse. Pick Transformer, stop the duck, play a baby and let
     go. Scroll to the end, where the deck and "Your last tries" are both in view. Catch the running
     record at about half past four, 70% of the way out, and pull it back to three o'clock. Without
     stopping, play a baby of 50°, 400 ms each way.
   - Right: one more Baby, of 50° each way, as when the page isn't scrolled. SPEC.md names a scratch only
     when its strokes fit, and has the record move at the hand's speed.
   - Seen: the deck jumps down the page as the push begins. The tries gain "Scribble, Push 2°, Pull 15°"
     and "Baby, Push 63°, Pull 50°", and the saved tally gains a Scribble.
   - Landing a Transformer after the miss does it too. The deck jumps 44 pixels, and the record turns 16°
     under a mouse that's held still. It's 56 pixels at 1280 × 900, and 42 on a 1366 × 1024 touch screen.
   - A miss also changes the page's height in the Scribble's lesson, and at 1280 in the Stab's. Other
     fonts may shift those.

2. **When the sound can't start, its warning does the same at the first touch.**
   - Input: serve the page by plain http under a name other than localhost, at 1280 × 900. Press the
     record at nine o'clock, 70% of the way out. Wait 200 ms, pull back 40° and hold still.
   - Right: the warning, one pull, no try and no tally. README.md says that only the sound needs https.
   - Seen: the deck jumps 70 pixels. The try is "Baby, Push 27°, Pull 37°", and a Baby is saved.
   - This, bug 1 and the first review's bug 1 are three ways to the same harm.

3. **After a change of record, touching the still platter makes a loud pop.**
   - Input: with the motor off, leave the record at 90°, in "Aah", for two seconds. Choose another
     record. Two seconds later, press the record without moving it.
   - Right: silence, as without the change. SPEC.md plays the record at the hand's speed, which is 0.
   - Seen: a pop at the press. Its peak was 0.36 for Duckling, then 0.43 for Old Drake, then 0.68 for
     Mallard. A whole turn of Mallard at full speed peaks at 0.62. Its size depends on the angle.

4. **Catching the record wipes the lesson's account of your last try.**
   - Input: in the Baby's lesson, play a flare, which shows "✗ no cuts (had 1)". With the motor on, let
     the record run, catch it and pull it back, ready to try again.
   - Right: the ticks and the cross stay. README.md says that a lesson shows which part of your last try
     was off, and that a try is what "Your last tries" lists. That still has the Flare first.
   - Seen: the duck says "Nice catch.", and every tick and cross goes.

### For the owner to decide

- On a phone, a tile starts the duck without bringing it into view. At 390 × 800, with Crab's tile on
  the screen, the record and the chart are both above it, so the demonstration is only heard.
- Scribbling without a break, as the duck does, scores 1 of 8 in the Scribble's drill. A mark goes to
  the first try within half a beat, so most are Early. Bursts that begin on each mark score 8 of 8, but
  the lesson doesn't say so.
- Babies of 85 ms each way are all "Wrong, Scribble" in the Baby's drill, while its checklist has six
  ticks and no cross. Nothing says to slow down.
- If Beat is switched on during a demonstration, the duck doesn't fall in with it. I saw it up to 290 ms
  off, at 100.
- With two fingers on the record, lifting the first lets the motor run it under the second.
- A mouse that goes straight across the spindle and back along the same line can make one "Pull 360°".
  Four pixels higher, it's a Baby of 175°.
- In a high-contrast mode, the drill's ball has its background's color. In a light one, the curve and
  the tiles' pictures are cream on white, and can hardly be seen.
