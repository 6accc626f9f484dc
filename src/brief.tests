fn read(rooms: Str) -> Brief {
  limits = `"max_walk":3500,"stair_length":800,"daylight_clearance":300`
  json.decode_strict<Brief>("\{\"rooms\":[{rooms}],{limits}}")
}

test "a requirement needs only a name and an area" {
  expect read(`{"name":"hall","min_area":5}`).rooms == [Requirement { name: "hall", min_area: 5 }]
}

test "a brief that's ambiguous, or that no plan could meet, is refused" {
  rooms = each(
    "",
    `{"name":"hall","min_area":5},{"name":"hall","min_area":6}`,
    `{"name":"hall","min_area":5,"max_area":4}`,
    `{"name":"hall","min_area":5.5}`,
    `{"name":"hall","min_area":5,"next_to":["gym"]}`,
    `{"name":"hall","min_area":5,"count":1000},{"name":"gym","min_area":5}`,
  )

  expect read(rooms) fails json.Error { .. }
}
