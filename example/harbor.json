{
  "terminals": [
    { "name": "Colman Dock", "latitude": 47.6026, "longitude": -122.3398, "radius_meters": 200 },
    { "name": "Bainbridge", "latitude": 47.6223, "longitude": -122.5096, "radius_meters": 200 }
  ]
}
