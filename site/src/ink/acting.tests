import ../rules/samples { dressed, finished, scattered }

test "losing a hat is a shock, and then a sorrow" {
  var swim = Swim(dressed([(:sombrero, :agnes)]))
  expect mood_of(0, swim) == :calm and noises(swim).is_empty()
  swim.seek(200)
  expect mood_of(0, swim) == :startled and noises(swim).map(noise => noise.word) == ["pop!"]
  swim.seek(300)
  expect mood_of(0, swim) == :glum and noises(swim).map(noise => noise.word) == ["shunk"]
}

test "a kebab is smug" {
  swim = finished(dressed([(:sombrero, :agnes), (:tutu, :bjorn)]))
  expect mood_of(4, swim) == :smug and noises(swim).is_empty()
}

test "with five things handed out evenly, the last narwhal is smug after 636 swims in 1000" {
  set_time_limit(120s)
  moods = List.filled_by(1000, index => mood_of(4, finished(scattered(index + 1, 5))))
  expect moods.count(mood => mood == :smug) == 636
}
