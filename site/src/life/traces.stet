// Things that are left lying about for a while.
import shading { Vec2 }

// A loaf lasts until it's eaten, and a clod that's pressed into a wall until it has dried.
pub table Kind | seconds: F32 {
  loaf         | 20
  patch        | 6
  remains      | 8
  dust         | 3
  hatching     | 1.2
}

// `left` falls from 1.0 to 0.0.
pub data Trace { kind: Kind, at: Vec2, left: F32 = 1 }

pub fn wear_away(edit traces: List<Trace>, seconds: F32) {
  for edit trace in traces { trace.left -= seconds / trace.kind.seconds }
  traces.retain(trace => trace.left > 0)
}
