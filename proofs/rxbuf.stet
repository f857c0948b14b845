// Lemmas for the Receiver's claims.
part of rxbuf

// A connection's slices lie in no buffers but those that are counted.
proof fn counted_places_are_all(pool: Pool, loans: [Loan?], connection: Connection) {
  require every at, entry in loans {
    if entry is some(loan) { loan.places == buffers_of(pool.pieces(:chain(at))) }
  }

  spec places = counted_places(pool, loans, connection)
  claim every piece in pool.pieces(:slot(connection.slot)) { places.has(place_of(piece)) }
  claim every at, entry in loans {
    if entry is some(loan) and loan.connection == connection {
      every piece in pool.pieces(:chain(at)) { places.has(place_of(piece)) }
    }
  }
}

// What a search found, and the message's size, are those that its bytes call for.
proof fn finding_is_right(receiver: Receiver, connection: Connection) {
  require receiver.is_sound

  spec finding = receiver.state_of(connection).search.finding
  claim finding is :put_off
    or receiver.rest_of_message(connection)
      == if finding is :whole {
        some(Int(receiver.messages.by_slot[connection.slot].unread_size))
      } else {
        none
      }

  if finding is :unfinished | :whole {
    ends_with_stream(receiver.messages.by_slot[connection.slot], receiver.unread(connection))
  }
}
