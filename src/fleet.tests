fn is_accepted(
  name: Str = "ada-1",
  key: Str = "0123456789abcdef",
  empty_kg: Int = 9_000,
  drag_area: F64 = 5.5,
) -> Bool {
  truck = json.object().put("key", key).put("empty_kg", empty_kg).put("drag_area_m2", drag_area)
  json.try_decode<Fleet>("\{\"{name}\": {truck.finish()}}") is not none
}

expect is_accepted()
expect not is_accepted(name: "")
expect is_accepted(name: "x".repeat(32)) and not is_accepted(name: "x".repeat(33))
expect not is_accepted(name: "two words")
expect not is_accepted(key: "guessable")
expect not is_accepted(empty_kg: 9)
expect not is_accepted(drag_area: -1.0)
