// Shots for the tests of several modules.
import ./shot { Shot }

// Returns a shot with these keys. Its camera starts at the origin, where the layer at a depth of
// 100 has one stage unit to each pixel of a 200 by 100 screen.
pub fn with_keys(keys: Str, solids: Str = "") -> Shot {
  shot.parse("""
    \{"name": "Test", "camera": \{"width": 200, "height": 100, "field_of_view": 90},
     "keys": [{keys}], "layers": [\{"name": "wall", "depth": 100}], "solids": [{solids}]}
    """)
}

// Returns the JSON for a tall solid that reaches from `left` to `right`.
pub fn pillar(depth: Int, left: Int, right: Int) -> Text {
  """
    \{"depth": {depth}, "outline": [[{left}, -999], [{right}, -999], [{right}, 999], [{left}, 999]]}
    """
}
