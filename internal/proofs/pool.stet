// Lemmas for the pool's claims.
part of pool

// Whether a record is vacant, or else in this holder's list.
spec fn Pool.may_change(self, holder: Holder, record: u32) -> Bool {
  @store.piece(record) is none or any piece in @pieces(holder) { piece.record == record }
}

// A change to one list keeps the pool valid, if it touches no other list's records.
proof fn stays_valid(before: Pool, after: Pool, holder: Holder, one: u32, other: u32) {
  spec was = before.pieces(holder)
  spec now = after.pieces(holder)

  require before.is_valid(), after.is_stored(now)
  require after.changes_only(before, holder, holder),
    after.store.changes_only(before.store, one, other)
  require before.may_change(holder, one), before.may_change(holder, other)
  require after.may_change(holder, one), after.may_change(holder, other)
  require every piece in now {
    piece.record == one or piece.record == other or was.has(piece)
  }

  require every piece in was {
    piece.record == one or piece.record == other or now.has(piece)
  }

  claim after.is_valid()

  unfold before.is_valid()
}

proof fn list_is_stored(pool: Pool, holder: Holder) {
  require pool.is_valid()
  claim pool.is_stored(pool.pieces(holder))
}

// So does giving the first slices of a list to a holder that had none.
proof fn split_stays_valid(before: Pool, after: Pool, holder: Holder, count: Int, heir: Holder) {
  spec all = before.pieces(holder)

  require before.is_valid(), before.pieces(heir).is_empty(), 0 < count <= all.size
  require identical(after.store, before.store), after.changes_only(before, holder, heir)
  require after.pieces(heir) == all[..count], after.pieces(holder) == all[count..]

  claim after.is_valid()
}
