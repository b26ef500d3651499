{"type": "FeatureCollection", "features": [
  {"type": "Feature", "properties": {"name": "Greenland"}, "geometry": {"type": "Polygon", "coordinates": [
    [[-60, 81.8], [-45, 83.1], [-33, 83.65], [-22, 82.8], [-11.5, 81.4], [-19, 78], [-72, 78], [-60, 81.8]]]}},
  {"type": "Feature", "properties": {"name": "Svalbard"}, "geometry": {"type": "Polygon", "coordinates": [
    [[10.6, 79.7], [20, 80.5], [27, 80.1], [21, 77.4], [16.5, 76.5], [10.6, 79.7]]]}}
]}
