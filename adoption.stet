// How a plan takes over from the one before it. This runs on an audio thread, between two blocks.

part of plan

// Becomes the next version, keeping the processors and delays that survive. `next` is left holding
// this version, whose remaining processors are the ones to retire.
pub fn Plan.adopt(edit self, edit next: Plan<P>) {
  require @is_between_blocks(), next.version == @version + 1

  spec before = old @layout
  spec after = old next.layout
  spec is_sound = (old self).is_whole() and (old next).is_next_after(before)
  spec is_wired = (old self).is_wired() and (old next).is_wired_after(before)

  claim @version == old next.version and next.version == old @version
  claim @layout == after and @latency == old next.latency and next.is_between_blocks()
  claim @output_latencies == old next.output_latencies and identical(@settings, old next.settings)
  claim if is_sound { @has_taken_over(old self, old next, next) }
  claim if is_wired { @is_wired() and @has_delays_of(old self) }

  spec (playing, waiting) = (self, next)
  prove if is_sound { are_one_to_one(next.handover.processors) }
  move_processors(edit @banks, edit next.banks, next.handover.processors)
  spec (unseated, seated) = (@banks, next.banks)
  move_histories(edit @banks, edit next.banks, next.handover.histories)
  spec (left, with_histories) = (@banks, next.banks)
  move_taps(@banks, edit next.banks, next.handover.taps)
  spec with_taps = next.banks
  keep_parts(edit @banks, edit next.banks, next.handover.kept)

  spec stages = Stages { left, with_histories, with_taps, arrived: next.banks }
  proof if is_wired { delays_arrive(playing, waiting, stages) }
  proof if is_sound {
    processors_arrive(playing, waiting, unseated, seated, stages, self, next)
  }

  swap(edit self, edit next)
}

fn move_processors<P: Owned>(
  edit earlier: [Berth<P>],
  edit later: [Berth<P>],
  moves: [ProcessorMove],
) {
  claim have_same_seats(earlier, old earlier) and have_same_seats(later, old later)
  claim have_same_outlets(earlier, old earlier) and have_same_outlets(later, old later)
  claim if are_one_to_one(moves) { are_exchanged(old earlier, old later, earlier, later, moves) }

  spec (leaving, arriving) = (earlier, later)
  for done, move in moves {
    invariant if are_one_to_one(moves) {
      are_exchanged(leaving, arriving, earlier, later, moves[..done])
    }

    prove if are_one_to_one(moves) {
      every from: Place {
        every to: Place {
          if move.carries(from, to) {
            every other: Place {
              not carry(moves[..done], other, to) and not carry(moves[..done], from, other)
            }
          }
        }
      }
    }

    move_run(edit earlier, edit later, move)
  }
}

inline fn move_run<P: Owned>(
  edit earlier: [Berth<P>],
  edit later: [Berth<P>],
  move: ProcessorMove,
) {
  claim have_same_seats(earlier, old earlier) and have_same_seats(later, old later)
  claim have_same_outlets(earlier, old earlier) and have_same_outlets(later, old later)
  claim every from: Place {
    every to: Place {
      if move.carries(from, to) {
        identical(seat_in(later, to), seat_in(old earlier, from))
          and identical(seat_in(earlier, from), seat_in(old later, to))
      }
    }
  }

  claim every from: Place {
    identical(seat_in(earlier, from), seat_in(old earlier, from))
      or any to: Place { move.carries(from, to) }
  } by {
    if from.bank == move.from.bank and 0 <= from.index - move.from.index < move.count {
      prove move.carries(from, Place {
        ..move.to,
        index: move.to.index + from.index - move.from.index,
      })
    }
  }

  claim every to: Place {
    identical(seat_in(later, to), seat_in(old later, to))
      or any from: Place { move.carries(from, to) }
  } by {
    if to.bank == move.to.bank and 0 <= to.index - move.to.index < move.count {
      prove move.carries(
        Place { ..move.from, index: move.from.index + to.index - move.to.index },
        to,
      )
    }
  }

  ProcessorMove { from, to, count } = move
  edit leaving = bank_in(edit earlier[from.bank]).rack.seats[from.index..][..count]
  edit arriving = bank_in(edit later[to.bank]).rack.seats[to.index..][..count]
  swap_all(edit leaving, edit arriving)
}

inline fn swap_all<P: Owned>(edit these: [P?], edit those: [P?]) {
  require these.size == those.size

  claim identical(these, old those) and identical(those, old these)

  for at in 0..these.size { swap(edit these[at], edit those[at]) }
}

fn move_histories<P: Owned>(
  edit earlier: [Berth<P>],
  edit later: [Berth<P>],
  moves: [HistoryMove],
) {
  claim have_same_racks(earlier, old earlier) and have_same_racks(later, old later)
  claim have_same_sends(earlier, old earlier) and have_same_sends(later, old later)
  claim if are_apart(moves) {
    are_histories_moved(old earlier, old later, earlier, later, moves, moves.size)
  }

  spec (leaving, arriving) = (earlier, later)
  for done, HistoryMove { from, to, is_same_size } in moves {
    invariant have_same_sends(earlier, leaving) and have_same_sends(later, arriving)
    invariant if are_apart(moves) {
      are_histories_moved(leaving, arriving, earlier, later, moves, done)
    }

    invariant have_same_racks(earlier, leaving) and have_same_racks(later, arriving)

    edit source = bank_in(edit earlier[from.bank]).outlet.histories[from.index]
    edit target = bank_in(edit later[to.bank]).outlet.histories[to.index]
    if is_same_size { swap(edit source, edit target) } else { target.continue_from(edit source) }
  }
}

fn move_taps<P: Owned>(earlier: [Berth<P>], edit later: [Berth<P>], moves: [TapMove]) {
  claim have_same_racks(later, old later) and have_same_histories(later, old later)
  claim are_taps_moved(earlier, old later, later, moves, moves.size)

  spec arriving = later
  for done, TapMove { from, to } in moves {
    invariant have_same_histories(later, arriving)
      and are_taps_moved(earlier, arriving, later, moves, done)
    invariant have_same_racks(later, arriving)

    source = bank_in(earlier[from.bank]).outlet
    edit tap = bank_in(edit later[to.bank]).outlet.sends[to.send].taps[to.tap]
    tap.continue_from(source.sends[from.send].taps[from.tap], source.frames_played)
  }
}

fn keep_parts<P: Owned>(edit earlier: [Berth<P>], edit later: [Berth<P>], kept: [Kept]) {
  claim are_kept(old earlier, old later, earlier, later, kept, kept.size)
  claim are_outlets_kept(old earlier, old later, later, kept, kept.size)

  for bank, parts in kept.first_items(earlier.size) {
    if parts.is_whole() {
      swap(edit earlier[bank], edit later[bank])
    } else {
      bank_in(edit later[bank]).take_over(edit bank_in(edit earlier[bank]), parts)
    }
  }
}
