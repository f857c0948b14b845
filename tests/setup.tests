// A config for generated tests. It's small, so that a few steps reach its limits and fill its
// rings.
import rxbuf { Config, RingShape }

type Shape { buffer_size: Int, buffer_count: Int }
  where 1 <= buffer_size <= 12 and 0 <= buffer_count <= 4

pub type Setup { shapes: [Shape; 3], max_bytes: Int, max_buffers: Int }
  where 1 <= max_bytes <= 120
    and 1 <= max_buffers <= 12
    and shapes.any(shape => shape.buffer_count > 0)

pub fn Setup.config(self) -> Config {
  rings = @shapes.sorted_by(shape => shape.buffer_size).map(shape => RingShape {
    buffer_size: u32(shape.buffer_size),
    buffer_count: u32(shape.buffer_count),
  })

  Config {
    small: rings[0],
    medium: rings[1],
    large: rings[2],
    max_held_bytes: u32(@max_bytes),
    max_held_buffers: u32(@max_buffers),
  }
}
