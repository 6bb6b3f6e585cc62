# The programs in bench/
Build one with `stet build bench/dubbing.stet -o tmp/dubbing`, since `stet run` doesn't optimize. Keep their
arguments and sessions as they are, so that old timings still compare. The package's README.md has the results.

These two are benchmarks, which the gate doesn't run.

| Program | Arguments | What it times |
|-|-|-|
| dubbing.stet | `[HELPERS]` | A minute of desk.stet's session. With no argument it's a mixdown, whose checksum never changes. |
| main.stet | `TRACKS FRAMES BLOCKS HELPERS EDITED` | stage.stet's session in any shape, which it checks against one thread. test/real_threads.stet plays that session too. |

These four are really tests. They're here since they need optimized builds.

| Program | Arguments | Run by | It fails if |
|-|-|-|-|
| switches.stet | `DELAY CHANGE GAP [MEANS]` | test/switch_times.sh | A change of latency in held_back.stet's session is slow to adopt. |
| large_processor.stet | None | test/switch_times.sh | A reverb with a long `List` makes a switch late. |
| heavy_tracks.stet | None | test/heavy_tracks.sh | The helpers don't share heavy processors. |
| heap.stet | `[careless]` | test/no_heap.py | That script sees an audio thread use the heap. |

harness.stet runs the threads and times the blocks for all but heap.stet, which times nothing.
