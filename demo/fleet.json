{
  "ada": {"key": "a key only for this demo", "empty_kg": 9000, "drag_area_m2": 5.5}
}
