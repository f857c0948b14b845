// Fills one connection to the largest limit of bytes. That takes 4 GiB of memory, so it's kept out
// of the gate. Build it with `stet build`, and run it.
import rxbuf { Config, Limits, Receiver, RingShape }
import /support/helpers { count, verify }

const largest = 0xffff_ffff
const packet_size = 4 << 20
const large = RingShape { buffer_size: 64 << 10, buffer_count: 65_537 }

fn main() {
  var receiver = Receiver.new(Config { large })
  a = receiver.open()
  receiver.set_limits(a, Limits { bytes: largest, buffers: largest })
  receiver.set_framing(a, count(largest))
  packet = List.filled(packet_size, u8('x'))
  for number in 1..=1024 {
    delivery = receiver.arrive(a, packet)
    if number < 1024 {
      verify(delivery == :complete, "a packet wasn't taken")
    } else {
      verify(delivery == :paused(packet_size - 1), "it wasn't paused at its limit")
    }
  }

  receiver.set_limits(a, Limits { bytes: 1, buffers: 1 })
  chain = receiver.read(a) else panic("there was nothing to read")
  verify(chain.ends_message and chain.size() == largest, "the message wasn't whole")
  receiver.release(take chain)
  verify(receiver.free_buffers(:large) == large.buffer_count, "some buffers never came back")
  verify(receiver.next_resumed() == a, "it wasn't resumed")
  verify(receiver.arrive(a, "xy") == :paused(1), "its new limit wasn't used")
  Console.print("one connection held {Int(largest).with_commas()} bytes")
}
