// The words for claims about a parcel's true sums, and their mix.

part of parcel

// The true sum that's kept at that position.
pub spec fn Parcel.total(self, at: Int) -> Int {
  carry = if @bound > Sample.max_value() { Int(@carries.get(at) else 0) } else { 0 }
  Int(@sums.get(at) else 0) + carry * (1 << 32)
}

// The true sum of a part, at frame `i` of the tile that begins at `start`.
pub spec fn Parcel.sum_at(self, part: Int, start: Int, i: Int) -> Int {
  @total(start * @targets.size + part * tile_size + i)
}

pub spec fn Parcel.keeps_bound(self, start: Int, i: Int) -> Bool {
  every part in 0..@targets.size { -@bound <= @sum_at(part, start, i) <= @bound }
}

// Whether the tiles before `start` have the sums that they had, within a bound that's no lower.
pub spec fn Parcel.keeps_earlier_tiles(self, before: Parcel, start: Int) -> Bool {
  (start == 0 or @bound >= before.bound)
    and every at in 0..start * @targets.size { @total(at) == before.total(at) }
}

// What the first `parts` parts have for that strip.
spec fn Parcel.share(self, parts: Int, strip: Int, start: Int, i: Int) -> Int {
  claim if @keeps_bound(start, i) { -@bound <= result <= @bound }
  claim if 0 <= parts < @targets.size and strip >= @targets[parts] { result == 0 }

  if parts <= 0 { return 0 }
  if parts <= @targets.size and @targets[parts - 1] == strip { return @sum_at(parts - 1, start, i) }
  @share(parts - 1, strip, start, i)
}

// The exact sum of all that the parcels have for that strip.
spec fn exact_mix(parcels: [Parcel], strip: Int, start: Int, i: Int) -> Int {
  claim if keep_bounds(parcels, start, i) { -bound_of(parcels) <= result <= bound_of(parcels) }

  parcels.sum(parcel => parcel.share(parcel.targets.size, strip, start, i))
}

spec fn bound_of(parcels: [Parcel]) -> Int { parcels.sum(parcel => parcel.bound) }

spec fn keep_bounds(parcels: [Parcel], start: Int, i: Int) -> Bool {
  every parcel in parcels { parcel.keeps_bound(start, i) }
}

// The bounds say nothing of a tile's stale samples, so neither does this.
spec fn is_mixed(tile: Tile, parcels: [Parcel], strip: Int, start: Int) -> Bool {
  every i in 0..tile_size {
    if keep_bounds(parcels, start, i) { tile[i] == clipped(exact_mix(parcels, strip, start, i)) }
  }
}

// The sum of the first `done` parcels, and the first `parts` parts of the next.
spec fn so_far(parcels: [Parcel], done: Int, parts: Int, strip: Int, start: Int, i: Int) -> Int {
  require 0 <= done <= parcels.size

  claim if keep_bounds(parcels, start, i) { -bound_of(parcels) <= result <= bound_of(parcels) }

  next = parcels.get(done) else return exact_mix(parcels, strip, start, i)
  prove bound_of(parcels[..done]) + next.bound <= bound_of(parcels)
  exact_mix(parcels[..done], strip, start, i) + next.share(parts, strip, start, i)
}
