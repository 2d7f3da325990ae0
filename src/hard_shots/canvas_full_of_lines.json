{
  "name": "Test",
  "camera": {"width": 200, "height": 100, "field_of_view": 90},
  "keys": [
    {"frame": 1, "x": -1234500},
    {"frame": 12, "x": -1234361.5407120672, "y": 66.28765834412694, "z": 0},
    {"frame": 24, "x": -1234567.8822182608, "y": 42.4048848073117, "z": -2616.4123051686656},
    {"frame": 36, "x": -1234595.8085693577, "y": 70.39504048543117, "z": 0}
  ],
  "layers": [
    {"name": "garden", "depth": 100.1},
    {"name": "speck", "depth": 99, "cutout": true}
  ],
  "solids": [
    {"depth": 100, "outline": [[-10000000, -10000000], [10000000, -10000000], [0, 10000000]], "holes": [[[-1234592.269835717, -9.426621554819247], [-1234446.8536128476, -9.426621554819247], [-1234446.8536128476, 47.80705134717771], [-1234592.269835717, 47.80705134717771]]]},
    {"depth": 99, "outline": [[-1234592.269835717, -9.426621554819247], [-1234446.8536128476, -9.426621554819247], [-1234446.8536128476, 47.80705134717771], [-1234592.269835717, 47.80705134717771]], "sheer": true}
  ],
  "border": 0,
  "brush": 1
}
