{
  "day": "riverside-saturday",
  "courts": ["Centre", "Court 2"],
  "rest_minutes": {"after_singles": 60, "after_doubles": 30},
  "matches": [
    {"id": "SF1", "kind": "singles", "sides": [{"players": ["Ann"]}, {"players": ["Bea"]}]},
    {"id": "SF2", "kind": "singles", "sides": [{"players": ["Cat"]}, {"players": ["Dee"]}]},
    {"id": "F", "kind": "singles", "sides": [{"winner_of": "SF1"}, {"winner_of": "SF2"}]},
    {"id": "D", "kind": "doubles", "sides": [{"players": ["Bea", "Eve"]}, {"players": ["Fay", "Gil"]}]}
  ]
}
