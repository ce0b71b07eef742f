{
  "ports": ["Rotterdam", "Hamburg", "Aarhus", "Oslo"],
  "stacks": [
    {"height": 3, "max_weight": 70000, "plugs": [{"tier": 1}]},
    {"height": 2, "max_weight": 50000}
  ],
  "containers": [
    {"id": "FISH", "length": 20, "weight": 18000, "origin": "Rotterdam", "destination": "Oslo", "reefer": true},
    {"id": "TILES", "length": 20, "weight": 22000, "origin": "Rotterdam", "destination": "Oslo"},
    {"id": "TOYS", "length": 40, "weight": 9000, "origin": "Rotterdam", "destination": "Aarhus"},
    {"id": "PAPER", "length": 40, "weight": 24000, "origin": "Rotterdam", "destination": "Aarhus"},
    {"id": "STEEL", "length": 40, "weight": 31000, "origin": "Hamburg", "destination": "Oslo"}
  ],
  "arrival": {
    "port": "Aarhus",
    "stowage": [
      {"container": "FISH", "stack": 1, "tier": 1, "end": "fore"},
      {"container": "TILES", "stack": 1, "tier": 1, "end": "aft"},
      {"container": "TOYS", "stack": 2, "tier": 1},
      {"container": "PAPER", "stack": 1, "tier": 2},
      {"container": "STEEL", "stack": 2, "tier": 2}
    ]
  }
}
