# Notes

## Open questions
- A cleanup that isn't protected may both have a save fail and then run out of time, and it can only report
  one of those. It fails with that failure, so its caller has to call again to be sure that nothing is left. The
  failure of the save that was under way when time ran out doesn't count, and it just says that it hasn't
  finished. Would you rather it always said that, and dropped the earlier failure?

## Rules that must always hold
1. Every block is rendered by one version of the graph, from its first processor to its last.
2. The samples are the same on any number of threads: those of a single-threaded run that switches
   versions at the same blocks.
3. Paths that meet at a mix have the same total delay. One that begins at a pinned node starts that late.
4. A processor that survives an edit carries on from where it was, and hears every block once.
5. A processor is retired once, after its last block has finished, and never on an audio thread.
6. The audio threads never allocate or free, and never wait for compilation or cleanup.
7. A delay gives back exactly what went in, in order.
8. A refused edit changes nothing.
9. No sample gets past a limiter's ceiling, even one that it was holding when the ceiling was lowered.
   That holds even at the cost of a click.
10. An edit that was never committed is never heard, and retires nothing, however its editor ended.
11. Long delays don't make a switch miss its block. On a desk of 256 tracks with delays of up to 48,000
    frames, the median block that adopts a change of latency, or follows one, takes at most ten times as
    long as one that adopts a gain. That includes a change of pins or groups.
12. A wire that survives a switch keeps its samples, however soon the next switch comes.
13. In every version, a pinned node is exactly as late as its pin.
14. An edit that keeps every pin is never refused on account of one.
15. The outputs of a group are in step, don't wait for other groups, and are just as late as they're
    reported to be.
16. If a switch leaves a path's wires, processors and delays as they were, its sound goes on without a lost
    or added frame.
17. Pins and groups never restart or retire a processor. A patch that uses neither has the same samples
    as it would without them, and is as fast.
18. A setting loses or adds no frame on any path, changes no latency, and never restarts or retires a
    processor. A patch that sets nothing has the same samples as it would without settings, and is as fast.
19. All of a commit's settings take effect in the same block as its other edits, from its first frame.
20. Setting the value that a processor already has changes no sample.
21. Each processor is handed to cleanup once, whichever saves fail, and never after cleanup's time has run out.
22. A processor that lends one effect, with its own latency, always sounds as that effect does, whatever it's
    wired to. So rewiring never loses a setting that was made on a lent effect.

## Other rules
- A processor has one channel in and one out, and its latency is fixed once it's added. To change
  anything but a gain's level or a limiter's ceiling, replace it.
- When its ceiling changes, a limiter still remembers a recent peak that was over the old one, for as long as
  it would have. Any other sound that has already left it makes no difference.
- A ceiling of 0 turns a limiter all the way down, even in silence. Once that's raised, it comes back at its
  usual speed of release.
- A negative ceiling is only given as the reason for a refusal if the node is a limiter.
- A processor that's removed is retired without any setting that was made since the last commit.
- Every processor in the graph runs in every block, even if it has no wires. One that doesn't lead
  to an output adds nothing to the latency.
- A mix adds its wires exactly, and clips only the total. There's at most one wire between two nodes.
- A switch is a cut, with no crossfade. A wire that's in both versions keeps the samples in its delay:
  if the delay grows, silence is played first, and if it shrinks, the oldest are skipped. A new wire's
  delay starts silent, and a removed wire's samples are lost.
- An output's wait for its group is a delay of its own, after its mix, and a pin's delays are in the wires
  before it. So pinning an output that's waiting, even at the latency that it has, shrinks the one and grows
  the others, and is heard as a gap.
- A refusal says how late a pinned output would reach the device, which counts the rest of its group.
- Two pinned outputs in one group have the same pin. To change it, unpin one of them first.
- A live engine gives version 1's output latencies until its first block, and the last block's once it has
  stopped. A mixdown gives those of its last commit. Asking either about a channel that the format doesn't
  have ends the program.
- A block may have any number of frames up to the format's most, including none.
- A live engine skips no version, except one that's still waiting when the audio stops. That one's
  processors are retired without having run, and its settings are never made.
- A processor that lends several effects when it's added, or one whose latency isn't its own, always has its
  `process` run, and can't be set.
- A processor that lends one effect when it's added, and later lends none or several, ends the program.
- Processors that are retired together come in no particular order.
- A live engine keeps the buffers that an edit replaced until the next commit, or until it stops. The
  removed processors don't wait for that.
- A processor that's never part of a successful commit is dropped, and isn't passed to cleanup.
- A commit that finds the audio stopped still raises `patch.version`, but the next editor doesn't see that.
- If an editor ends with some other patch in place of the one that it was lent, the next still gets the last
  commit. Nobody can tell how many processors the lost patch had added, so the numbers jump by 2^32.
- An engine can have 255 helpers at a time, and one more ends the program.
- With no cleanup thread, the second commit waits until the audio stops.
- If cleanup's time runs out during the last save, it still says that it hasn't finished. A later call has
  nothing to hand over, and reports success.
