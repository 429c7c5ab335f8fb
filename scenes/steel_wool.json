{
  "seed": 1,
  "camera": {
    "at": [0.4, 1.1, -9],
    "look_at": [0, 2.3, 0],
    "view": 44,
    "aperture": 0.04,
    "open": 1,
    "shutter": 3
  },
  "sky": {"horizon": [0.1, 0.18, 0.36], "zenith": [0.006, 0.018, 0.07], "haze": 0.004},
  "wind": {"velocity": [0.2, 0, 0], "swirl": 0.2, "eddy_size": 2},
  "sources": [
    {
      "path": [{"time": 0, "at": [-2, 1.45, 1.5]}, {"time": 2.5, "at": [0, 1.45, 0]}, {"time": 5, "at": [2, 1.45, -1]}],
      "spin": {"arm": [0, 0.9, 0], "axis": [-0.3, 0, 1], "turns": 2},
      "radius": 0.03, "spread": 180, "speed": 1, "rate": 170, "life": 3, "fall_speed": 6, "carry": 0.9, "split": 0.12
    },
    {
      "path": [{"time": 0, "at": [-2, 1.45, 1.5]}, {"time": 2.5, "at": [0, 1.45, 0]}, {"time": 5, "at": [2, 1.45, -1]}],
      "spin": {"arm": [0, 0.9, 0], "axis": [-0.3, 0, 1], "turns": 2},
      "radius": 0.018, "speed": 0.3, "rate": 10000, "life": 0.008, "fall_speed": 6, "brightness": 1.5, "split": 0
    },
    {
      "path": [{"time": 0, "at": [-2, 1.45, 1.5]}, {"time": 2.5, "at": [0, 1.45, 0]}, {"time": 5, "at": [2, 1.45, -1]}],
      "spin": {"arm": [0, 0.9, 0], "axis": [-0.3, 0, 1], "turns": 2},
      "pulse": {"on": 0.02, "off": 0.39},
      "radius": 0.03, "spread": 180, "speed": 1.5, "rate": 250, "life": 3, "fall_speed": 8, "brightness": 2.5, "split": 0.5
    }
  ],
  "solids": [
    {"shape": "ground"},
    {"shape": "fir", "at": [-10, 0, 11], "height": 8, "radius": 1.9},
    {"shape": "fir", "at": [-9, 0, 19], "height": 7, "radius": 1.7},
    {"shape": "fir", "at": [9, 0, 22], "height": 7, "radius": 1.8},
    {"shape": "fir", "at": [9.5, 0, 10], "height": 8.5, "radius": 1.9}
  ]
}
