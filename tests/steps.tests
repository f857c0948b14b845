// The steps that model.tests takes, and long runs of them that are drawn from a seed.
import random
import rxbuf { Limits }
import ./plain_framing { Letter, Rule }

pub type Who = Int where 0 <= it < 4
pub type Length = Int where 0 <= it <= 50

pub type Step =
  | arrive(Who, Length)
  | end_stream(Who)
  | set_framing(Who, Rule)
  | set_limits(Who, Limits)
  | limit_the_closed(Limits)
  | read(Who, Length?)
  | release(u8)
  | reconnect(Who)
  | next_readable
  | next_resumed
  | next_holder

// What a run has besides traffic.
pub table Mix | has_messages: Bool | has_limits: Bool {
  traffic     | false              | false
  messages    | true               | false
  everything  | true               | true
}

// Each round has one step of traffic, and perhaps one of each other kind that's in the mix.
pub fn draw_steps(seed: u32, mix: Mix, rounds: Size) -> List<Step> {
  var rng = random.new(seed), steps = List<Step>()
  for _ in 0..rounds {
    steps.push(draw_traffic(edit rng))
    if mix.has_messages and draw_message_step(edit rng) is some(step) { steps.push(step) }
    if mix.has_limits and draw_limits_step(edit rng) is some(step) { steps.push(step) }
  }

  steps
}

fn draw_traffic(edit rng: random.Rng) -> Step {
  who = rng.below(4)
  match rng.below(22) {
    0..=5 => :arrive(who, rng.below(4))
    6 => :arrive(who, rng.below(51))
    7..=8 => :read(who, none)
    9..=10 => :read(who, rng.below(8))
    11..=14 => :release(u8(rng.below(256)))
    15 => :reconnect(who)
    16 => :next_readable
    17..=18 => :next_holder
    else => :next_resumed
  }
}

// Ends are rare, since no bytes can follow one.
fn draw_message_step(edit rng: random.Rng) -> Step? {
  who = rng.below(4)
  match rng.below(40) {
    0 => Step.end_stream(who)
    1 => :set_framing(who, :unframed)
    2..=3 => :set_framing(who, :count(mostly_small(edit rng, 20)))
    4..=7 => {
      spelling = List.filled_by(mostly_small(edit rng, 8), _ => Letter(rng.below(2)))
      :set_framing(who, :delimiter(spelling))
    }
    8..=15 => :next_readable
    else => none
  }
}

fn draw_limits_step(edit rng: random.Rng) -> Step? {
  limits = Limits { bytes: u32(mostly_small(edit rng, 120)), buffers: u32(1 + rng.below(12)) }
  match rng.below(14) {
    0 => Step.limit_the_closed(limits)
    1..=3 => :set_limits(rng.below(4), limits)
    else => none
  }
}

fn mostly_small(edit rng: random.Rng, largest: Int) -> Int { 1 + rng.below(1 + rng.below(largest)) }
