// An audio graph that can be rewired while it plays.
//
// Build a Patch of processors. To play it live, give it to an Engine, and call `run_audio`,
// `run_helper`, `run_editor` and `run_cleanup` on threads of their own. To render it on one thread,
// give it to a Player.
//
// A package can't start threads, so call those four straight from `cores.each`. Inside
// `tasks.isolated` or a pool's task, the runtime copies whatever passes through a locked port,
// which here is whole banks and plans.

pub module

part engine, audio_threads, editor_thread, cleanup_thread, no_heap, proofs/settings

import tasks { Notify, WaitEnd }
import ./bank { Workbench }
import ./crew { Crew, Hand, Step }
import ./effects { Effect }
import ./patch { Checkpoint, EditorId }
import ./plan { Plan }
import ./player
import ./tile
import ./processor
import ./wiring

pub type Sample = tile.Sample
pub type Format = plan.Format
pub type Node = wiring.Node
pub type WiringError = wiring.WiringError
pub type Patch<P: Owned> = patch.Patch<P>
pub type Player<P: Owned> = player.Player<P>
pub type Retired<P: Owned> = plan.Retired<P>
pub trait Processor = processor.Processor
