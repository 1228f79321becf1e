{
  "title": "Six metres of courtyard, one basement",
  "buildings": [
    {"name": "ground", "outline": [[-9, -5], [16, -5], [16, 0], [6, 0], [6, -1.8], [3.6, -1.8], [3.6, 0], [-9, 0]]},
    {"name": "west house", "outline": [[-9, 0], [0, 0], [0, 13], [-4.5, 16], [-9, 13]]},
    {"name": "chimney", "outline": [[-3, 14.5], [-2, 14], [-2, 17], [-3, 17]]},
    {"name": "east house", "outline": [[6, 0], [16, 0], [16, 21], [10.5, 21], [10.5, 16], [6, 16]]},
    {"name": "balcony", "outline": [[4.4, 6], [6, 6], [6, 6.3], [4.55, 6.3], [4.55, 7.2], [4.4, 7.2]]}
  ],
  "room": [[6, -1.4], [6.4, -1.4], [6.4, -3.4], [13, -3.4], [13, -0.2], [6, -0.2]],
  "window": [[6, -1.4], [6, -0.2]],
  "mirrors": [
    {"name": "eave", "at": [0.9, 14], "width": 1.6, "faces": 10, "swivel": 45},
    {"name": "parapet", "at": [5.2, 17.2], "width": 1.6, "faces": 190, "swivel": 45},
    {"name": "relay", "at": [5.1, 10.5], "width": 1.6, "faces": 180, "swivel": 45},
    {"name": "yard", "at": [0.9, 2], "width": 1.6, "faces": 20, "swivel": 35}
  ],
  "sun": [
    {"time": "06:00", "angle": 0},
    {"time": "09:00", "angle": 38},
    {"time": "12:00", "angle": 90},
    {"time": "15:00", "angle": 142},
    {"time": "18:00", "angle": 180}
  ]
}
