# Notes

## Open questions
- Must sound that's already on its way stay in step when a switch changes a latency? It's taken not to:
  each version is aligned, and so is all that enters after the switch. But add an effect ahead of a slow
  one, and what was inside the slow one comes out before its dry copy does, so it's heard twice. Avoiding
  that needs delays that change some time after the switch, or muting the mix until the old sound is out.
- Should a `Player` own its patch? For now the caller keeps it, so a player can be given a twin with the
  same graph and version, and then plays the twin's edits on its own processors. Owning it would rule that
  out, but would change every caller.
- Should the engine check that a lent effect's latency never changes? It's taken on trust, as a processor's
  own latency is, so one that swaps its effect is played out of step. A check would run for every tile.
- Should an actor's headphone feed be allowed to run ahead of the other outputs? The spec only
  aligns paths that meet at a mix. Here all outputs are aligned too, so that a stereo pair can't
  drift apart, and so one slow effect delays every output that the engine has.
- Does "never allocate" cover Stet's runtime? It makes a few tables when a thread first waits, and does
  a little housekeeping about once a second. A package can't turn that off, so it's taken to mean the
  engine's own work.
- Does "never wait for compilation" rule out any lock that the editor shares? It's taken not to. The
  editor holds the engine's lock for one swap, after it has compiled. Stet's lock-free counters would
  avoid even that, but only a package that its users fully trust may use them.
- Should `add` refuse a processor that lends several stock effects? It's taken not to, since that
  processor's own `process` still gives the right samples. It's just slower.

## Rules that must always hold
1. Every block is rendered by one version of the graph, from its first processor to its last.
2. The samples are the same on any number of threads: those of a single-threaded run that switches
   versions at the same blocks.
3. Paths that meet at a mix have the same total delay.
4. A processor that survives an edit carries on from where it was, and hears every block once.
5. A processor is retired once, after its last block has finished, and never on an audio thread.
6. The audio threads never allocate or free, and never wait for compilation or cleanup.
7. A delay gives back exactly what went in, in order.
8. A refused edit changes nothing.
9. No sample gets past a limiter's ceiling.
10. An edit that was never committed is never heard, and retires nothing, however its editor ended.
11. Long delays don't make a switch miss its block. On a desk of 256 tracks with delays of up to 48,000
    frames, the median block that adopts a change of latency, or follows one, takes at most ten times as
    long as one that adopts a gain.
12. A wire that survives a switch keeps its samples, however soon the next switch comes.

## Other rules
- A processor has one channel in and one out, and its latency is fixed once it's added. To change
  its settings, replace it.
- Every processor in the graph runs in every block, even if it has no wires. One that doesn't lead
  to an output adds nothing to the latency.
- A mix adds its wires exactly, and clips only the total. There's at most one wire between two nodes.
- A switch is a cut, with no crossfade. A wire that's in both versions keeps the samples in its delay:
  if the delay grows, silence is played first, and if it shrinks, the oldest are skipped. A new wire's
  delay starts silent, and a removed wire's samples are lost.
- A block may have any number of frames up to the format's most, including none.
- A live engine skips no version, except one that's still waiting when the audio stops. That one's
  processors are retired without having run.
- A processor that lends a stock effect may never have its `process` called. The effect is run instead.
  If it lends several when it's added, or one whose latency isn't its own, `process` is always run.
- A processor that lends one effect when it's added, and later lends none or several, ends the program.
- Processors that are retired together come in no particular order.
- A live engine keeps the buffers that an edit replaced until the next commit, or until it stops. The
  removed processors don't wait for that.
- A processor that's never part of a successful commit is dropped, and isn't passed to cleanup.
- A commit that finds the audio stopped still raises `patch.version`, but the next editor doesn't see that.
- If an editor ends with some other patch in place of the one that it was lent, the next still gets the last
  commit. Nobody can tell how many processors the lost patch had added, so the numbers jump by 2^32.
- An engine can have 255 helpers at a time, and one more ends the program.
- With no cleanup thread, the second commit waits until the audio stops.
- If the cleanup function fails, it's still given the other processors that are retired with that one.
  `run_cleanup` then fails with the first of their failures, and can be called again to carry on.
