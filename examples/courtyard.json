{
  "title": "Daylight for a basement studio",
  "buildings": [
    {"name": "ground", "outline": [[-9, -5], [17, -5], [17, 0], [6, 0], [6, -1.8], [3.2, -1.8], [3.2, 0], [-9, 0]]},
    {"name": "west house", "outline": [[-9, 0], [0, 0], [0, 13], [-4.5, 16], [-9, 13]]},
    {"name": "chimney", "outline": [[-3, 15], [-2.1, 14.4], [-2.1, 17.6], [-3, 17.6]]},
    {"name": "east house", "outline": [[6, 0], [17, 0], [17, 17], [12, 17], [12, 15], [6, 15]]},
    {"name": "balcony", "outline": [[4.4, 6], [6, 6], [6, 6.3], [4.55, 6.3], [4.55, 7.2], [4.4, 7.2]]}
  ],
  "room": [
    [6, -1.4], [6.4, -1.4], [6.4, -3.4], [8.6, -3.4], [8.6, -2.7], [8, -2.7], [8, -2.6], [9.4, -2.6],
    [9.4, -2.7], [8.8, -2.7], [8.8, -3.4], [12.4, -3.4], [12.4, -3.1], [12.8, -3.1], [12.8, -2.8],
    [13.2, -2.8], [13.2, -2.5], [14, -2.5], [14, -0.2], [6, -0.2]
  ],
  "window": [[6, -1.4], [6, -0.2]],
  "mirrors": [
    {"name": "eave", "at": [0.9, 14], "width": 1.6, "faces": 0, "swivel": 35},
    {"name": "parapet", "at": [5.2, 16.2], "width": 1.6, "faces": 190, "swivel": 40},
    {"name": "mast", "at": [-1.2, 18.6], "width": 1.6, "faces": -15, "swivel": 25},
    {"name": "relay", "at": [5.1, 10], "width": 1.6, "faces": 180, "swivel": 30},
    {"name": "yard", "at": [0.9, 1.2], "width": 1.6, "faces": 25, "swivel": 20}
  ],
  "sun": [
    {"time": "06:00", "angle": 0},
    {"time": "09:00", "angle": 38},
    {"time": "12:00", "angle": 90},
    {"time": "15:00", "angle": 142},
    {"time": "18:00", "angle": 180}
  ]
}
