{
  "seed": 1,
  "camera": {
    "at": [0.3, 0.7, -5.2],
    "look_at": [0.3, 1.55, 0],
    "view": 42,
    "aperture": 0.07,
    "open": 5,
    "shutter": 3
  },
  "sky": {"horizon": [0.1, 0.19, 0.38], "zenith": [0.006, 0.016, 0.07], "haze": 0.004},
  "lamps": [{"at": [0, 0.42, 0], "color": [90, 24, 3], "radius": 0.25}],
  "wind": {"velocity": [0.3, 0, -0.15], "swirl": 1.15, "eddy_size": 0.75},
  "columns": [{"at": [0, 0, 0], "radius": 0.6, "height": 6, "lift": 2.3, "twist": 1.3}],
  "sources": [
    {"at": [0, 0.22, 0], "radius": 0.22, "speed": 1, "rate": 3000, "life": 0.5, "fall_speed": 0.5, "brightness": 0.12, "split": 0},
    {"at": [0, 0.3, 0], "radius": 0.2, "speed": 2, "rate": 70, "life": 4, "fall_speed": 0.45, "split": 0.15},
    {"at": [0, 0.3, 0], "radius": 0.15, "spread": 60, "speed": 6, "rate": 12, "life": 2.5, "fall_speed": 5, "brightness": 2, "split": 0.4},
    {"at": [0.7, 1, -4.2], "radius": 0.6, "speed": 0.5, "rate": 9, "life": 0.012, "heat": 0.8, "brightness": 14, "split": 0}
  ],
  "solids": [
    {"shape": "ground"},
    {"shape": "pole", "from": [-0.5, 0.04, -0.3], "to": [0.05, 0.36, -0.12], "radius": 0.055},
    {"shape": "pole", "from": [0.5, 0.04, -0.35], "to": [0.04, 0.3, -0.2], "radius": 0.05},
    {"shape": "pole", "from": [0.45, 0.04, 0.35], "to": [0.1, 0.3, 0.15], "radius": 0.06},
    {"shape": "pole", "from": [-0.5, 0.04, 0.3], "to": [-0.14, 0.28, 0.12], "radius": 0.05},
    {"shape": "ball", "at": [-0.7, 0.02, -0.1], "radius": 0.12},
    {"shape": "ball", "at": [-0.55, 0.01, -0.48], "radius": 0.1},
    {"shape": "ball", "at": [-0.24, 0.01, -0.68], "radius": 0.12},
    {"shape": "ball", "at": [0.12, 0, -0.7], "radius": 0.1},
    {"shape": "ball", "at": [0.46, 0.02, -0.58], "radius": 0.11},
    {"shape": "ball", "at": [0.72, 0.01, -0.16], "radius": 0.13},
    {"shape": "ball", "at": [0.62, 0.01, 0.4], "radius": 0.11},
    {"shape": "ball", "at": [-0.58, 0.01, 0.45], "radius": 0.11},
    {"shape": "pole", "from": [1.5, 0.15, 1.1], "to": [2.7, 0.15, -0.1], "radius": 0.17},
    {"shape": "pole", "from": [-1.75, 0, -1.3], "to": [-1.95, 7, -1.3], "radius": 0.17, "tip_radius": 0.08},
    {"shape": "pole", "from": [-1.8, 2.1, -1.3], "to": [-0.8, 2.6, -1.2], "radius": 0.045, "tip_radius": 0.022},
    {"shape": "pole", "from": [-0.8, 2.6, -1.2], "to": [0.3, 2.75, -1.1], "radius": 0.022, "tip_radius": 0.004},
    {"shape": "pole", "from": [-1.1, 2.45, -1.23], "to": [-0.6, 3.2, -1.3], "radius": 0.02, "tip_radius": 0.004},
    {"shape": "fir", "at": [-4.2, 0, 7], "height": 7, "radius": 1.6},
    {"shape": "fir", "at": [-4.5, 0, 16], "height": 7, "radius": 1.7},
    {"shape": "fir", "at": [-10, 0, 15], "height": 8, "radius": 1.9},
    {"shape": "fir", "at": [-2.5, 0, 26], "height": 6.5, "radius": 1.8},
    {"shape": "fir", "at": [1, 0, 30], "height": 6, "radius": 1.8},
    {"shape": "fir", "at": [4.5, 0, 27], "height": 7.5, "radius": 1.9},
    {"shape": "fir", "at": [6.5, 0, 19], "height": 7, "radius": 1.7},
    {"shape": "fir", "at": [7.5, 0, 12], "height": 8, "radius": 1.8},
    {"shape": "fir", "at": [5.6, 0, 4.5], "height": 7.5, "radius": 1.6}
  ]
}
