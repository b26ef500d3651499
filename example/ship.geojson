{"type": "FeatureCollection", "features": [
  {"type": "Feature", "properties": {"from": "2027-08-20", "to": "2027-08-27"}, "geometry": {"type": "Polygon", "coordinates": [
    [[-15, 80], [20, 80], [20, 84.8], [-15, 84.8], [-15, 80]]]}},
  {"type": "Feature", "properties": {"from": "2027-08-28", "to": "2027-09-02"}, "geometry": {"type": "Polygon", "coordinates": [
    [[-18, 80], [20, 80], [20, 84.5], [-18, 84.5], [-18, 80]]]}}
]}
