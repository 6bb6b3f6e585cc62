# Notes

## Rules that must always hold
1. Every block is rendered by one version of the graph, from its first processor to its last. All of a commit's
   edits and settings take effect together, from the first frame of one block.
2. The samples are the same on any number of threads: those of a single-threaded run that switches
   versions at the same blocks.
3. Paths that meet at a mix have the same total delay, counting one that begins at a pinned node as starting that
   late. The outputs of a group are in step, don't wait for other groups, and are just as late as they're
   reported to be.
4. In every version, a pinned node is exactly as late as its pin. An edit that keeps every pin is never refused on
   account of one.
5. A processor that survives an edit carries on from where it was, and hears every block once. Pins, groups and
   settings never restart or retire one.
6. A delay gives back exactly what went in, in order, and a wire that survives a switch keeps its samples, however
   soon the next switch comes. So if a switch leaves a path's wires, processors and delays as they were, its sound
   goes on without a lost or added frame.
7. A setting changes no latency, and loses or adds no frame on any path. Setting the value that a processor already
   has changes no sample.
8. A processor is retired once, after its last block has finished, and never on an audio thread. It's handed to
   cleanup once, whichever saves fail, and never after cleanup's time has run out.
9. The audio threads never allocate or free, and never wait for compilation or cleanup.
10. A refused edit changes nothing. An edit that was never committed is never heard, and retires nothing, however
    its editor ended.
11. No sample gets past a limiter's ceiling, even one that it was holding when the ceiling was lowered.
    That holds even at the cost of a click.
12. Long delays don't make a switch miss its block. On a desk of 256 tracks with delays of up to 48,000
    frames, the median block that adopts a change of latency, or follows one, takes at most ten times as
    long as one that adopts a gain. That includes a change of pins or groups.
13. A processor that lends one effect, with its own latency, always sounds as that effect does, whatever it's
    wired to. So rewiring never loses a setting that was made on a lent effect.

## Other rules
- When its ceiling changes, a limiter still remembers a recent peak that was over the old one, for as long as
  it would have. Any other sound that has already left it makes no difference.
- A negative ceiling is only given as the reason for a refusal if the node is a limiter.
- A processor that's removed is retired without any setting that was made since the last commit.
- Every processor in the graph runs in every block, even if it has no wires. One that doesn't lead
  to an output adds nothing to the latency.
- An output's wait for its group is a delay of its own, after its mix, and a pin's delays are in the wires
  before it. So pinning an output that's waiting, even at the latency that it has, shrinks the one and grows
  the others.
- A refusal says how late a pinned output would reach the device, which counts the rest of its group.
- Two pinned outputs in one group have the same pin. To change it, unpin one of them first.
- A live engine gives version 1's output latencies until its first block, and the last block's once it has
  stopped. A mixdown gives those of its last commit.
- A block may have any number of frames up to the format's most, including none.
- A live engine skips no version, except one that's still waiting when the audio stops. That one's
  processors are retired without having run, and its settings are never made.
- Processors that are retired together come in no particular order. A removed one doesn't wait for its old
  version's buffers to be freed.
- A commit that finds the audio stopped still raises `patch.version`, but the next editor doesn't see that.
- If an editor ends with some other patch in place of the one that it was lent, the next still gets the last
  commit. Nobody can tell how many processors the lost patch had added, so the numbers jump by 2^32.
- If cleanup's time runs out during a save, that save's failure isn't reported. Even if it was the last save,
  cleanup says that it hasn't finished. A later call then has nothing to hand over, and reports success.
