// Chooses the ring for an arrival, from its size and its connection's recent reads.
import ./slice_store { Tier }

// Returns the smallest ring whose buffers hold this many bytes, or else the largest.
pub fn tier_that_fits(size: Size, small_size: Size, medium_size: Size) -> Tier {
  if size <= small_size { :small } else if size <= medium_size { :medium } else { :large }
}

// The rings that a connection's last four reads would have fitted, in two bits each. A new
// connection's reads count as small.
pub type RecentReads { bits: u8 }

const high_bit_of_each_pair: u8 = 0b1010_1010

pub fn RecentReads.new() -> RecentReads { RecentReads { bits: 0 } }

// Adds a read, and forgets the oldest.
pub fn RecentReads.with_read(self, tier: Tier) -> RecentReads {
  claim result.tier_at(0) == Int(tier)
  claim every age in 1..4 { result.tier_at(age) == @tier_at(age - 1) }

  RecentReads { bits: (@bits <<% 2) | u8(Int(tier)) }
}

// Returns the largest ring that the arrival or a recent read calls for. So one large read moves a
// connection up, and it takes four small ones to bring it back.
pub fn RecentReads.choose(self, arrival: Tier) -> Tier {
  claim Int(result) >= Int(arrival)
  claim every age in 0..4 { Int(result) >= @tier_at(age) }
  claim result == arrival or any age in 0..4 { Int(result) == @tier_at(age) }

  // A pair of bits is 00 for small, 01 for medium or 10 for large, so only large sets its high bit.
  seen = @bits | u8(Int(arrival))
  if (seen & high_bit_of_each_pair) != 0 { :large } else if seen != 0 { :medium } else { :small }
}

// The position in `Tier.all` of the ring for a read. The newest read has age 0.
spec fn RecentReads.tier_at(self, age: Int) -> Int {
  pair = match age {
    0 => @bits % 4
    1 => @bits / 4 % 4
    2 => @bits / 16 % 4
    else => @bits / 64
  }

  min(Int(pair), 2)
}
