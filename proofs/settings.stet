// Has the claims about settings proved for the stock effects, in any program.
//
// A generic function that a program doesn't call is otherwise proved for a made-up processor, which
// may not lend the effect that it tells proofs about.

part of rewire

internal fn commit_stock_effects(edit patch: Patch<Effect>, take other: Patch<Effect>) uses tasks {
  var solo = Player.new(edit patch)
  _ = solo.commit(edit patch)
  _ = Engine.new(other)
}
