# Reviews

## 2027-01-08, at 0d01240
One bug, which only affects some processors of your own. None was found with the stock effects.

### Bug: a level that was accepted is lost when the gain is next to a processor that lends nothing
**Input.** A fader of my own holds a level, and a stock gain that's made from it. Its `process` multiplies
by the level. It always lends that same gain, and not a copy. The recorder lends nothing, and passes its
input on. Both have a latency of 0.

```stet fragment
type Unit = fader(i32, Effect) | recorder

// In `process`:
:fader(level, _) => for edit s in samples { s = Sample(Int(s) * Int(level) / unity) }

// In `lend_stock_effect`:
if edit self is :fader(_, gain) { borrow(edit gain) }
```

Input 0 is always 100, and goes through `:fader(unity, effects.gain(unity))` to output 0. Each row is a commit,
and no edit is refused.

| Edit | Right output | It played |
|-|-|-|
| Set the level to 0 | 0 | 0 |
| Put the recorder between the fader and the output | 0 | **100** |
| Set the level to half of unity | 50 | **100** |
| Pin the recorder at 0 | 50 | 50 |

That's from a live engine, and a `Player` gave the same first three rows.

**Why.** The ticket and README.md say that a setting works on a processor that lends its effect to be run in its
place, and lasts until it's set again. README.md's one condition, that it doesn't lend a copy, is met. Here an edit
that sets nothing unmutes a track, with no warning. README.md does say that nothing checks that a lent effect
does what `process` would, but these two agreed until the patch changed one of them. A processor whose `process`
runs the effect that it lends isn't affected.

### Known gaps, for the owner to decide
README.md or NOTES.md names each of these. I tried them, and each could spoil a take.

1. **A processor that lends a copy ignores its settings.** One that lends a fresh `effects.gain(level)` each time
   accepted a level of 0, and went on playing 100s.
2. **Lowering a ceiling on loud sound clicks,** which is NOTES.md's open question. The ticket asks for no click,
   and this is its own case of an actor who has got louder. With a steady 8,000 and a lookahead of 240, lowering
   the ceiling from 8,000 to 1,000 took the output from 8,000 to 1,000 in one frame. The usual attack takes 210.
3. **A cancel can lose every recorder.** Another core failed, and the audio loop ran on for 7 s. `run_cleanup`
   logged a line and returned false, which a caller may ignore, and retired nothing. With `tasks.uncanceled`,
   as README.md advises, it retired them all.
4. **Pinning an output at the latency that it already has can drop sound.** One that was waiting 4 frames for
   its group played 0 0 0 0 in place of 5 6 7 8.
5. **A ceiling of 0 is slow to undo.** After it was set in silence and raised, the next sound took about 8,200
   frames to reach its full level. It took as long when a `Player` committed the 0 and then the old ceiling, with
   no block between them.
6. **A peak that has left a limiter can turn quiet sound down.** A limiter of 8,000 with a lookahead of 48,000 had
   let out one sample of 8,001, and held only 1,000s. With its ceiling lowered to 2,000, those fell to 249.
7. **Lowering 256 ceilings with lookaheads of 48,000 in one commit** took 8 ms here, or six blocks of 64 frames.

### What else I tried
- 1,500 made-up sessions on real threads, with up to 24 commits each, against the tests' plain model. They had
  0 to 200 inputs, 1 to 70 outputs, blocks of 0 to 1,024 frames, latencies of thousands, pins, groups and settings,
  stock and other processors, up to five helpers that came and went, and editors that left edits uncommitted.
  The samples, latencies, refusals and retirements all agreed.
- 450,000 commits flat out, each moving 130 faders and replacing a recorder, with 0 to 3 helpers, and 200 with 253.
  No block mixed two versions, nothing hung, and memory peaked at 33 MB.
- The extreme levels and samples, formats with no channels or no frames, a block of a million frames, and the
  largest group, node and pin numbers.
- 1,024 tracks that each feed 128 buses. Wiring them took 47 ms, or 1.3 s with a pin, and a commit under 15 ms.
- README.md's first program, in a new project by `stet add`. It ran and was released, and the release was
  refused once its `process` allocated.

## 2027-01-08, a second look, at e51e23d
This looked where the review above didn't: how a session ends, and processors of your own that are large or
heavy. It found one bug, which loses recordings. No wrong sample turned up. The bug above is still open.

### Bug: after a cancel, takes are lost even if the audio loop ends at once, as README.md advises
**Input.** 256 inputs each feed a recorder that holds two minutes of sound, or 23 MB. The cleanup function saves
each with `io.save`. The audio loop ends as soon as `tasks.is_canceled()`. The editor then makes a wire that's
already there, and that refusal leaves its core, which cancels the others.

| Session | Takes saved |
|-|-|
| Nothing fails | 256, in about 8 s |
| The editor fails | **158** |
| The editor fails, and `run_cleanup` is in `tasks.uncanceled` | 256 |

**Right answer.** All 256. README.md says that `run_cleanup` "only waits 5 s for the audio to stop. So either end
your loop once `tasks.is_canceled()`, or put `run_cleanup` in `tasks.uncanceled`." This program does the first.

**What it did.** Every recorder was handed over, but from 5 s after the cancel, each save failed with "it was
stopped". Those 98 recorders had been given up, so they couldn't be tried again. A line was logged, and
`run_cleanup` failed. In a smaller session, whose cleanup function took 0.5 s for each of 16 processors and caught
its own failures, 9 were saved and `run_cleanup` returned true.

This isn't gap 3 above, where the audio ran on. The comment on `run_cleanup` does mention the 5 s, but README.md
offers two remedies as equals, and only one of them is safe.

### Gaps, for the owner to decide
These go on from the seven above. I saw each of them, and an owner could fairly accept any.

8. **One failed save can cost every other take.** With `run_cleanup` straight on its core, as in README.md's
   program, I removed one of 256 recorders, and its save failed. That canceled the audio, and the other 255 were
   never handed over. NOTES.md says that `run_cleanup` can be called again, but README.md only warns of the
   editor's failures.
9. **A bad argument to a stock effect ends the take.** An editor called `effects.limiter(8000, 0)` while the audio
   played. The program ended, and nothing was retired. That's the function's `require`, but README.md's list of
   what ends the program leaves it out, and the same kind of slip in `set_ceiling` or `pin` is only refused.
10. **An array in one kind of processor makes switches miss their blocks.** `Unit` was a stock effect or a reverb.
    The desk had 256 tracks of four stock effects, and just one reverb. A gain was put into track 0 and taken out,
    40 times, with no helpers. A block lasts 1,333 us. README.md doesn't say that a processor's size matters.

    | The reverb keeps its past in | Median block that adopts | Missed | Memory |
    |-|-|-|-|
    | A `List` of 4,800 samples | 93 us | 0 | 5 MB |
    | `[Sample; 4800]` | 1,270 us | 12 | 48 MB |
    | `[Sample; 48000]` | 11,600 us | 40 | 440 MB |

11. **Helpers don't share heavy processors on neighboring tracks.** Each track had one processor of my own. Eight
    took about 0.4 ms each, and the rest next to nothing. With no helpers, a block took 3.0 to 3.4 ms. With three,
    it took 0.8 ms on a desk of just those eight, and 0.9 ms if they were every 32nd of 256 tracks. But if they
    were the first eight of 63 or of 256, it still took 3.2 to 3.4 ms.
12. **Faders freeze while a recorder is being saved.** While the cleanup function spent 3 s on a removed
    processor, one `set_level` was committed at once, and the next commit waited 2.9 s. README.md does say that a
    commit waits until the one before has been collected.
13. **An editor can't save a file once the audio has stopped.** Its `io.save` failed with "it was stopped", and so
    did that of a new editor. The comment on `run_editor` says that its waits are canceled. README.md only says
    that it can be called "even after the audio has stopped".

### What else I tried
- 2,000 mixdowns with a known answer. Up to 200 tracks of full-scale noise were each mixed with their own inverse,
  through different limiters and pins, half of them with many equal latencies. Each block had a commit that shifted
  the banks. The mix was always silent, and two other outputs, in different groups, were just as late as reported.
- One desk of 256 tracks at 16, 24 and 32 bits, in blocks of nine sizes from 1 to 4,096 frames, in a development
  build, and under valgrind, which has no AVX-512. The samples' checksums agreed. Blocks of 1 frame were too slow
  for real time, and those of 7 weren't.
- Rule 11 on five desks, with bare wires, filters, 16 or 256 outputs, or three delays on each track. A change of
  latency took at most five times as long as a gain.
- 4,000 changes of long delays, and 20,000 of long echoes, from 1 to 16 editors that took turns on their own
  threads. Memory leveled off, at about 160 MB and 30 MB.
- New editors committing a graph of 100,000 processors, 99 times. The audio thread's longest call under the lock
  took 105 us.
- Lowering a ceiling on loud sound by 1, 10 or 100 in each block. The output never jumped by more than that step
  and 1, as README.md suggests.
- README.md's desk and fader, in a new project, with a recorder that can't be copied and a `Player` inside a
  processor. The recording was unbroken and the inner graph was in step, on four cores and on one, and it was
  released.
