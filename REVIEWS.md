# Reviews

## 2027-01-08, at 0d01240
One bug, which only affects some processors of your own. None was found with the stock effects.

### Bug: a level that was accepted is lost when the gain is next to a processor that lends nothing
**Input.** A fader of my own holds a level, and a stock gain that's made from it. Its `process` multiplies
by the level. It always lends that same gain, and not a copy. The recorder lends nothing, and passes its
input on. Both have a latency of 0.

```stet fragment
type Unit = fader(i32, Effect) | recorder

// In `process`:
:fader(level, _) => for edit s in samples { s = Sample(Int(s) * Int(level) / unity) }

// In `lend_stock_effect`:
if edit self is :fader(_, gain) { borrow(edit gain) }
```

Input 0 is always 100, and goes through `:fader(unity, effects.gain(unity))` to output 0. Each row is a commit,
and no edit is refused.

| Edit | Right output | It played |
|-|-|-|
| Set the level to 0 | 0 | 0 |
| Put the recorder between the fader and the output | 0 | **100** |
| Set the level to half of unity | 50 | **100** |
| Pin the recorder at 0 | 50 | 50 |

That's from a live engine, and a `Player` gave the same first three rows.

**Why.** The ticket and README.md say that a setting works on a processor that lends its effect to be run in its
place, and lasts until it's set again. README.md's one condition, that it doesn't lend a copy, is met. Here an edit
that sets nothing unmutes a track, with no warning. README.md does say that nothing checks that a lent effect
does what `process` would, but these two agreed until the patch changed one of them. A processor whose `process`
runs the effect that it lends isn't affected.

### Known gaps, for the owner to decide
README.md or NOTES.md names each of these. I tried them, and each could spoil a take.

1. **A processor that lends a copy ignores its settings.** One that lends a fresh `effects.gain(level)` each time
   accepted a level of 0, and went on playing 100s.
2. **Lowering a ceiling on loud sound clicks,** which is NOTES.md's open question. The ticket asks for no click,
   and this is its own case of an actor who has got louder. With a steady 8,000 and a lookahead of 240, lowering
   the ceiling from 8,000 to 1,000 took the output from 8,000 to 1,000 in one frame. The usual attack takes 210.
3. **A cancel can lose every recorder.** Another core failed, and the audio loop ran on for 7 s. `run_cleanup`
   logged a line and returned false, which a caller may ignore, and retired nothing. With `tasks.uncanceled`,
   as README.md advises, it retired them all.
4. **Pinning an output at the latency that it already has can drop sound.** One that was waiting 4 frames for
   its group played 0 0 0 0 in place of 5 6 7 8.
5. **A ceiling of 0 is slow to undo.** After it was set in silence and raised, the next sound took about 8,200
   frames to reach its full level. It took as long when a `Player` committed the 0 and then the old ceiling, with
   no block between them.
6. **A peak that has left a limiter can turn quiet sound down.** A limiter of 8,000 with a lookahead of 48,000 had
   let out one sample of 8,001, and held only 1,000s. With its ceiling lowered to 2,000, those fell to 249.
7. **Lowering 256 ceilings with lookaheads of 48,000 in one commit** took 8 ms here, or six blocks of 64 frames.

### What else I tried
- 1,500 made-up sessions on real threads, with up to 24 commits each, against the tests' plain model. They had
  0 to 200 inputs, 1 to 70 outputs, blocks of 0 to 1,024 frames, latencies of thousands, pins, groups and settings,
  stock and other processors, up to five helpers that came and went, and editors that left edits uncommitted.
  The samples, latencies, refusals and retirements all agreed.
- 450,000 commits flat out, each moving 130 faders and replacing a recorder, with 0 to 3 helpers, and 200 with 253.
  No block mixed two versions, nothing hung, and memory peaked at 33 MB.
- The extreme levels and samples, formats with no channels or no frames, a block of a million frames, and the
  largest group, node and pin numbers.
- 1,024 tracks that each feed 128 buses. Wiring them took 47 ms, or 1.3 s with a pin, and a commit under 15 ms.
- README.md's first program, in a new project by `stet add`. It ran and was released, and the release was
  refused once its `process` allocated.
