{"time": "2027-08-01T06:00:00Z", "lat": 89.6, "lon": 178.0, "ice_thickness_m": 1.8}
