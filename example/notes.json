[
  {"text": "Offering table", "faces": [2]},
  {"text": "Flood damage", "faces": [1, 3]}
]
