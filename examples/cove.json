{
  "title": "Pelican Cove",
  "close_m": 5,
  "seabed": {
    "spacing_m": 20,
    "depths_m": [
      [-5.0, -5.0, -5.0, -5.0, -4.9, -4.0, -3.5, -3.4, -3.2, -3.0, -4.0, -5.0, -5.0, -5.0],
      [-5.0, -5.0, -4.8, -3.3, -2.1, -1.3, -0.8, -0.6, -0.2,  0.4, -0.6, -3.2, -5.0, -5.0],
      [-5.0, -4.3, -2.4, -0.9,  0.3,  1.1,  1.5,  1.7,  1.9,  2.1,  1.2, -1.0, -3.2, -5.0],
      [-4.6, -2.3, -0.4,  1.1,  2.2,  3.0,  3.4,  3.5,  3.5,  3.2,  2.2,  0.6, -1.3, -3.4],
      [-3.0, -0.7,  1.2,  2.7,  3.8,  4.5,  4.9,  5.0,  4.8,  4.3,  3.4,  2.1,  0.4, -1.7],
      [-2.7, -1.0,  1.4,  3.6,  4.9,  5.7,  6.1,  6.1,  5.9,  5.4,  4.5,  3.2,  1.6, -0.4],
      [-4.9, -4.6, -0.9,  3.4,  5.6,  6.5,  6.9,  6.9,  6.7,  6.2,  4.8,  2.8,  1.8,  0.4],
      [-2.8, -1.8,  1.2,  4.4,  6.2,  7.0,  7.4,  7.4,  7.2,  6.6,  3.8, -0.8,  0.2,  0.8],
      [ 1.4,  3.1,  4.6,  6.0,  6.9,  7.4,  7.7,  7.7,  7.6,  7.1,  5.7,  3.3,  3.1,  2.5],
      [ 3.7,  5.0,  6.0,  6.8,  7.4,  7.8,  8.0,  8.0,  7.9,  7.6,  7.1,  6.4,  5.5,  4.3]
    ]
  },
  "weather": [
    {"time": "19:00", "wind_knots": 14, "wind_from": 225, "current_knots": 0.7, "current_to":  60, "tide_m": 2.2},
    {"time": "21:00", "wind_knots": 11, "wind_from": 240, "current_knots": 0.0, "current_to":  60, "tide_m": 2.6},
    {"time": "23:00", "wind_knots": 10, "wind_from": 255, "current_knots": 1.0, "current_to": 255, "tide_m": 2.0},
    {"time": "00:30", "wind_knots": 13, "wind_from": 270, "current_knots": 1.1, "current_to": 250, "tide_m": 1.2},
    {"time": "02:00", "wind_knots": 20, "wind_from": 320, "current_knots": 0.6, "current_to": 250, "tide_m": 0.5},
    {"time": "03:00", "wind_knots": 34, "wind_from": 345, "current_knots": 0.0, "current_to": 250, "tide_m": 0.2},
    {"time": "04:00", "wind_knots": 18, "wind_from":  20, "current_knots": 0.4, "current_to":  60, "tide_m": 0.4},
    {"time": "05:30", "wind_knots":  9, "wind_from":  70, "current_knots": 0.9, "current_to":  65, "tide_m": 1.1},
    {"time": "07:00", "wind_knots":  6, "wind_from": 110, "current_knots": 0.9, "current_to":  60, "tide_m": 2.0}
  ],
  "boats": [
    {
      "name": "Petrel", "anchor": {"east": 100, "north": 85},
      "length_m": 11, "beam_m": 3.4, "draft_m": 1.9, "weight_kg": 11000, "follows_wind": 0.15,
      "chain_m": 35, "chain_kg_per_m": 2.2, "hold_kg": 600
    },
    {
      "name": "Meringue", "anchor": {"east": 62, "north": 70},
      "length_m": 12, "beam_m": 6.5, "draft_m": 1.1, "weight_kg": 7000, "follows_wind": 0.95,
      "chain_m": 35, "chain_kg_per_m": 2.2, "hold_kg": 700
    },
    {
      "name": "Kittiwake", "anchor": {"east": 165, "north": 115},
      "length_m": 9.5, "beam_m": 3.2, "draft_m": 1.5, "weight_kg": 4500, "follows_wind": 0.6,
      "chain_m": 20, "chain_kg_per_m": 1.4, "hold_kg": 178
    },
    {
      "name": "Old Salt", "anchor": {"east": 170, "north": 55},
      "length_m": 13, "beam_m": 4, "draft_m": 2.0, "weight_kg": 16000, "follows_wind": 0.3,
      "chain_m": 40, "chain_kg_per_m": 2.2, "hold_kg": 800
    },
    {
      "name": "Wren", "anchor": {"east": 100, "north": 135},
      "length_m": 7.5, "beam_m": 2.6, "draft_m": 1.3, "weight_kg": 2000, "follows_wind": 0.5,
      "chain_m": 22, "chain_kg_per_m": 0.8, "hold_kg": 300
    },
    {
      "name": "Halcyon", "anchor": {"east": 205, "north": 75},
      "length_m": 10.5, "beam_m": 3.5, "draft_m": 1.8, "weight_kg": 6000, "follows_wind": 0.7,
      "chain_m": 28, "chain_kg_per_m": 1.4, "hold_kg": 500
    }
  ],
  "newcomer": {
    "name": "Latecomer",
    "length_m": 10, "beam_m": 3.3, "draft_m": 1.7, "weight_kg": 5500, "follows_wind": 0.5,
    "chain_m": 28, "chain_kg_per_m": 1.4, "hold_kg": 500
  }
}
