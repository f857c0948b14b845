// The size of a buffer or a message, or one of a connection's limits.
pub type Positive = u32 where it >= 1
