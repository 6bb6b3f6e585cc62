// Has the compiler check the audio threads' use of the heap with the stock effects, in any program.
//
// A generic function that a program doesn't call is otherwise checked with a made-up processor.
// That one makes an effect in order to lend it, and so it fails the check.

part of rewire

internal fn render_stock_effects(
  edit solo: Player<Effect>,
  edit engine: Engine<Effect>,
  edit hand: Hand<Effect>,
  edit bench: Workbench,
  frames: Size,
  input: [Sample],
  edit output: [Sample],
) {
  claim never allocates
  claim never frees

  solo.render(frames, input, edit output)
  _ = engine.begin_block(frames, input)
  hand.run(frames, input, edit bench)
}
