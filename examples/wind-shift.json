{
  "title": "A wind shift",
  "seabed": {"spacing_m": 200, "depths_m": [[6, 6], [6, 6]]},
  "weather": [
    {"time": "22:00", "wind_knots": 14, "wind_from": 270, "current_knots": 0.6, "current_to": 180, "tide_m": 1},
    {"time": "22:10", "wind_knots": 14, "wind_from": 270, "current_knots": 0.6, "current_to": 180, "tide_m": 1},
    {"time": "22:30", "wind_knots": 16, "wind_from": 320, "current_knots": 0.6, "current_to": 180, "tide_m": 1}
  ],
  "what_ifs": [
    {"name": "backed", "wind_veer": -40},
    {"name": "veered", "wind_veer": 30}
  ],
  "boats": [
    {
      "name": "Petrel", "anchor": {"east": 70, "north": 140},
      "length_m": 11, "beam_m": 3, "draft_m": 1.9, "weight_kg": 11000, "follows_wind": 0.1,
      "chain_m": 30, "chain_kg_per_m": 1.4, "hold_kg": 400
    },
    {
      "name": "Meringue", "anchor": {"east": 50, "north": 124},
      "length_m": 12, "beam_m": 6, "draft_m": 1.1, "weight_kg": 5000, "follows_wind": 0.9,
      "chain_m": 30, "chain_kg_per_m": 1.4, "hold_kg": 400
    }
  ],
  "newcomer": {
    "name": "Latecomer",
    "length_m": 10, "beam_m": 3, "draft_m": 1.5, "weight_kg": 5000, "follows_wind": 0.5,
    "chain_m": 30, "chain_kg_per_m": 1.4, "hold_kg": 400,
    "spots": [{"east": 95, "north": 150}, {"east": 130, "north": 37}, {"east": 60, "north": 125}]
  }
}
