{
  "rooms": [
    { "key": "1", "name": "Jasmine", "faces": "courtyard" },
    { "key": "2", "name": "Cedar", "faces": "street" },
    { "key": "3", "name": "Fig", "faces": "courtyard" },
    { "key": "4", "name": "Roof room", "faces": "street" },
    { "key": "5", "name": "Salon", "faces": "courtyard", "bedroom": false }
  ],
  "sleep": { "from": "23:30", "until": "06:30" },
  "guests_in": { "from": "18:00", "until": "08:00" },
  "rounds_per_day": 3
}
