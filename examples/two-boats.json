{
  "title": "Wind against tide",
  "seabed": {"spacing_m": 100, "depths_m": [[2, 3, 2], [7, 8, 7]]},
  "weather": [
    {"time": "22:00", "wind_knots": 12, "wind_from": 270, "current_knots": 1, "current_to": 80, "tide_m": 1},
    {"time": "02:00", "wind_knots": 10, "wind_from": 280, "current_knots": 1, "current_to": 260, "tide_m": 0.5}
  ],
  "boats": [
    {
      "name": "Meringue", "anchor": {"east": 40, "north": 50},
      "length_m": 12, "beam_m": 6.5, "draft_m": 1.1, "weight_kg": 7000, "follows_wind": 0.9,
      "chain_m": 30, "chain_kg_per_m": 2.2, "hold_kg": 700
    },
    {
      "name": "Petrel", "anchor": {"east": 110, "north": 50},
      "length_m": 11, "beam_m": 3.4, "draft_m": 1.9, "weight_kg": 11000, "follows_wind": 0.1,
      "chain_m": 30, "chain_kg_per_m": 2.2, "hold_kg": 600
    }
  ],
  "newcomer": {
    "name": "Latecomer",
    "length_m": 10, "beam_m": 3.3, "draft_m": 1.7, "weight_kg": 5500, "follows_wind": 0.5,
    "chain_m": 28, "chain_kg_per_m": 1.4, "hold_kg": 500,
    "spots": [{"east": 80, "north": 55}, {"east": 150, "north": 45}, {"east": 190, "north": 50}]
  }
}
