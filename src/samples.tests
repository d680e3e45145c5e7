// The gardens and obstacles that several modules' tests use.
import ./light { Kind, Obstacle }
import ./shapes { Panel, Point }

pub const london: [u8] = embed "../examples/london.json"

// A screen that runs north and south, so long and tall that it hides all the sky on its side.
pub fn screen(kind: Kind, east: F64) -> Obstacle {
  panel = Panel { from: Point { east, north: -1e6 }, to: Point { east, north: 1e6 }, height: 1e6 }
  Obstacle { name: "Screen", kind, shape: :panels([panel]) }
}
