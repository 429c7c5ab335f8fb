{
  "seed": 1,
  "camera": {
    "at": [1.2, 1.4, -6.6],
    "look_at": [0.2, 1.95, 0],
    "view": 44,
    "aperture": 0.14, "focus": 6.2,
    "open": 3,
    "shutter": 2
  },
  "sky": {"horizon": [0.1, 0.22, 0.36], "zenith": [0.006, 0.025, 0.08], "haze": 0.006},
  "lamps": [
    {"at": [-1.3, 3.55, -0.3], "color": [40, 14, 2], "radius": 0.1},
    {"at": [2.2, 3.5, 5.6], "color": [20, 8, 1.5], "radius": 0.1}
  ],
  "wind": {"velocity": [0.4, 0, 0], "swirl": 0.5, "eddy_size": 2},
  "sources": [
    {"at": [-1.3, 3.5, -0.25], "radius": 0.02, "toward": [1, 0.5, -0.35], "spread": 42, "speed": 6, "rate": 170, "life": 3, "fall_speed": 6, "bounce": 0.5, "split": 0.2},
    {"at": [-1.3, 3.5, -0.25], "toward": [0.4, 0.25, -1], "spread": 25, "speed": 8, "rate": 20, "brightness": 3, "life": 1.6, "fall_speed": 8, "split": 0.9},
    {"at": [2.2, 3.45, 5.7], "toward": [0, 1, -0.6], "spread": 100, "speed": 4, "rate": 70, "brightness": 3, "life": 2.4, "fall_speed": 5, "split": 0.4}
  ],
  "solids": [
    {"shape": "ground"},
    {"shape": "girder", "from": [-1.6, 0, 0], "to": [-1.6, 9, 0], "width": 0.3, "depth": 0.3},
    {"shape": "girder", "from": [-7, 3.2, 0.1], "to": [5, 3.2, 0.1], "width": 0.22, "depth": 0.34},
    {"shape": "girder", "from": [-4.8, 0, 0.1], "to": [-1.7, 3.1, 0.1], "width": 0.14, "depth": 0.16},
    {"shape": "girder", "from": [-1.6, 3.2, 0], "to": [-1.6, 3.2, 14], "width": 0.22, "depth": 0.34},
    {"shape": "girder", "from": [-0.6, 1.75, -0.9], "to": [3.4, 0.15, -1], "width": 0.45, "depth": 0.25},
    {"shape": "beam", "from": [-0.35, 0, -0.9], "to": [-0.35, 1.55, -0.9], "width": 0.1, "depth": 0.1},
    {"shape": "girder", "from": [-9, 3.2, 6], "to": [7, 3.2, 6], "width": 0.22, "depth": 0.34},
    {"shape": "girder", "from": [-9, 6.4, 6], "to": [7, 6.4, 6], "width": 0.22, "depth": 0.34},
    {"shape": "girder", "from": [2.6, 0, 6], "to": [2.6, 9, 6], "width": 0.3, "depth": 0.3},
    {"shape": "girder", "from": [-1.6, 0, 6], "to": [-1.6, 9, 6], "width": 0.3, "depth": 0.3},
    {"shape": "girder", "from": [-5.8, 0, 6], "to": [-5.8, 9, 6], "width": 0.3, "depth": 0.3},
    {"shape": "girder", "from": [-1.6, 3.3, 6], "to": [2.6, 6.3, 6], "width": 0.12, "depth": 0.14},
    {"shape": "girder", "from": [-1.6, 6.3, 6], "to": [2.6, 3.3, 6], "width": 0.12, "depth": 0.14}
  ]
}
