// Lemmas for the Receiver's claims.
part of rxbuf

// A new footprint is as long as the connection's count of buffers, and has all those that it keeps.
proof fn new_footprint_fits(pool: Pool, loans: [Loan?], connection: Connection, slot: Slot) {
  require slot.unread.describes(pool.pieces(:slot(connection.slot)))
  require slot.lent_buffers == loans.sum(entry => lent_to(connection, entry).buffers)
  require every at, entry in loans {
    if entry is some(loan) {
      loan.places == buffers_of(pool.pieces(:chain(at))) and loan.places.size == loan.slices.buffers
    }
  }

  spec places = counted_places(pool, loans, connection)
  claim places.size == slot.buffers_in_all()
  claim every piece in pool.pieces(:slot(connection.slot)) { places.has(place_of(piece)) }
  claim every at, entry in loans {
    if entry is some(loan) and loan.connection == connection {
      every piece in pool.pieces(:chain(at)) { places.has(place_of(piece)) }
    }
  }
}

// What a search found, and the message's size, are those that its bytes call for.
proof fn finding_is_right(receiver: Receiver, connection: Connection) {
  require receiver.is_sound

  spec finding = receiver.state_of(connection).search.finding
  claim finding is :put_off
    or receiver.rest_of_message(connection)
      == if finding is :whole {
        some(Int(receiver.messages.by_slot[connection.slot].unread_size))
      } else {
        none
      }

  if finding is :unfinished | :whole {
    ends_with_stream(receiver.messages.by_slot[connection.slot], receiver.unread(connection))
  }
}
