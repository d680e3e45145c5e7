// The gardens and obstacles that several modules' tests use.
import ./light { Kind, Obstacle }
import ./shapes { Panel, Point }

pub const london: [u8] = embed "../examples/london.json"

// A spot on the equator, with a wall that hides the east and a tree that hides the rest of the sky.
pub const equator = """
  \{"latitude": 0, "obstacles": [
    \{"type": "wall", "name": "Cliff", "from": [1, -1e6], "to": [1, 1e6], "height": 1e6},
    \{"type": "tree", "name": "Teak", "at": [0, 0], "height": 2, "spread": 1e6, "crown_base": 0,
     "leaves": "Dec-Feb"}]}
  """

pub const hobart = """
  \{"name": "Hobart\\nborder", "latitude": -42.9, "spot": [2, 1], "obstacles": [
    \{"type": "building", "name": "House", "corners": [[-12, -3], [-3, -3], [-3, 8], [-12, 8]],
     "height": 6},
    \{"type": "tree", "name": "Walnut by the gate, the one that the neighbours own", "at": [4, 4],
     "height": 11, "spread": 10, "crown_base": 2.5, "leaves": "Nov-Apr"}]}
  """

// A screen that runs north and south, so long and tall that it hides all the sky on its side.
pub fn screen(kind: Kind, east: F64) -> Obstacle {
  panel = Panel { from: Point { east, north: -1e6 }, to: Point { east, north: 1e6 }, height: 1e6 }
  Obstacle { name: "Screen", kind, shape: :panels([panel]) }
}
