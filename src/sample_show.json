{
  "pictures": {
    "rainbow": {
      "colors": {"r": "#f11", "o": "#f80", "y": "#fe0", "g": "#1e3", "b": "#07f", "v": "#a2f"},
      "rows": ["r", "o", "y", "g", "b", "v"]
    },
    "heart": {
      "colors": {"#": "#f13"},
      "rows": [
        "...####.....####...",
        ".########.########.",
        "###################",
        "###################",
        "###################",
        "###################",
        ".#################.",
        "..###############..",
        "...#############...",
        "....###########....",
        ".....#########.....",
        "......#######......",
        ".......#####.......",
        "........###........",
        ".........#........."
      ]
    },
    "glow": {
      "colors": {"g": "#fd2", "l": "#2f8", "o": "#2cf", "w": "#f5d"},
      "rows": [
        "gggg.l....oooo.w...w",
        "g....l....o..o.w...w",
        "g.gg.l....o..o.w.w.w",
        "g..g.l....o..o.w.w.w",
        "gggg.llll.oooo.wwwww"
      ]
    }
  },
  "cues": [
    {"at": 0.2, "color": "#0af", "rise": 0.1, "fall": 0.6, "ripple": {"x": -62, "y": 0, "speed": 55}},
    {"at": 1.2, "color": "#60f", "rise": 0.1, "fall": 0.6, "ripple": {"x": -62, "y": 0, "speed": 55}},
    {"at": 2.2, "color": "#f09", "rise": 0.1, "fall": 0.6, "ripple": {"x": -62, "y": 0, "speed": 55}},

    {"at": 4.8, "picture": "rainbow", "rise": 0.3, "hold": 0.6, "fall": 0.8, "sweep": {"toward": 165, "speed": 60}},

    {
      "at": 8.8, "picture": "heart", "rise": 0.2, "hold": 2.5, "fall": 0.8,
      "area": {"left": -42, "bottom": -44, "right": 54, "top": 36},
      "ripple": {"x": 6, "y": 0, "speed": 45}
    },
    {"at": 10.2, "color": "#627", "rise": 0.1, "fall": 0.4, "ripple": {"x": 6, "y": 0, "speed": 70}},
    {"at": 11.2, "color": "#627", "rise": 0.1, "fall": 0.4, "ripple": {"x": 6, "y": 0, "speed": 70}},

    {"at": 13.2, "color": "#fff", "fall": 0.2, "sweep": {"toward": 0, "speed": 70}},
    {
      "at": 13.7, "picture": "glow", "rise": 0.1, "hold": 2.6, "fall": 0.6,
      "area": {"left": -48, "bottom": -22, "right": 72, "top": 22},
      "sweep": {"toward": 0, "speed": 70}
    },

    {"at": 18.2, "color": "#f30", "rise": 0.1, "fall": 0.7, "ripple": {"x": -30, "y": 25, "speed": 50}},
    {"at": 18.6, "color": "#0f4", "rise": 0.1, "fall": 0.7, "ripple": {"x": 45, "y": 15, "speed": 50}},
    {"at": 19.0, "color": "#04f", "rise": 0.1, "fall": 0.7, "ripple": {"x": 0, "y": -35, "speed": 50}},
    {"at": 21.6, "color": "#fda", "rise": 0.05, "hold": 0.2, "fall": 1.5}
  ]
}
