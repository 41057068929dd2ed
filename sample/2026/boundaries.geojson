{"type": "FeatureCollection", "features": [
  {"type": "Feature", "properties": {"id": "101", "name": "Market Town"},
   "geometry": {"type": "Polygon", "coordinates":
     [[[500000, 3400000], [500300, 3400000], [500300, 3400300], [500000, 3400300], [500000, 3400000]]]}},
  {"type": "Feature", "properties": {"id": "102", "name": "Eastbank"},
   "geometry": {"type": "Polygon", "coordinates":
     [[[500300, 3400100], [500800, 3400100], [500800, 3400300], [500300, 3400300], [500300, 3400100]]]}},
  {"type": "Feature", "properties": {"id": "103", "name": "Willow Ford"},
   "geometry": {"type": "Polygon", "coordinates":
     [[[500800, 3400000], [501000, 3400000], [501000, 3400300], [500800, 3400300], [500800, 3400000]]]}},
  {"type": "Feature", "properties": {"id": "104", "name": "Millbrook"},
   "geometry": {"type": "Polygon", "coordinates":
     [[[500300, 3400000], [500800, 3400000], [500800, 3400100], [500300, 3400100], [500300, 3400000]]]}},
  {"type": "Feature", "properties": {"id": "105", "name": "Stone Ridge"},
   "geometry": {"type": "Polygon", "coordinates":
     [[[501000, 3400000], [501400, 3400000], [501400, 3400300], [501000, 3400300], [501000, 3400000]]]}},
  {"type": "Feature", "properties": {"id": "106", "name": "Kiln Works"},
   "geometry": {"type": "Polygon", "coordinates":
     [[[501400, 3400000], [501600, 3400000], [501600, 3400300], [501400, 3400300], [501400, 3400000]]]}}
]}
