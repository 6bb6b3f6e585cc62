# Notes

## Open questions
- Should an actor's headphone feed be allowed to run ahead of the other outputs? The spec only
  aligns paths that meet at a mix. Here all outputs are aligned too, so that a stereo pair can't
  drift apart, and so one slow effect delays every output that the engine has.

## Rules that must always hold
1. Every block is rendered by one version of the graph, from its first processor to its last.
2. The samples are the same on any number of threads: those of a single-threaded run that switches
   versions at the same blocks.
3. Paths that meet at a mix have the same total delay.
4. A processor that survives an edit carries on from where it was, and hears every block once.
5. A processor is retired once, after its last block has finished, and never on an audio thread.
6. The audio threads never allocate or free, and never wait for compilation or cleanup.
