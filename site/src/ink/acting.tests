import ../rules/samples { dressed, finished }

test "losing a hat is a shock, and then a sorrow" {
  var swim = Swim(dressed([(:sombrero, :agnes)]))
  expect mood_of(0, swim) == :calm and noises(swim).is_empty()
  swim.seek(200)
  expect mood_of(0, swim) == :startled and noises(swim).map(noise => noise.word) == ["pop!"]
  swim.seek(300)
  expect mood_of(0, swim) == :glum and noises(swim).map(noise => noise.word) == ["shunk"]
}

test "a kebab is smug" {
  swim = finished(dressed([(:sombrero, :agnes), (:tutu, :bjorn)]))
  expect mood_of(4, swim) == :smug and noises(swim).is_empty()
}
