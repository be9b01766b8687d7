test "an item has one wearer at a time" {
  var setup = Setup(1)
  setup.give(:tutu, :agnes)
  setup.give(:tutu, :dot)
  expect setup.wearer(:tutu) == :dot and setup.items_in_use() == [:tutu]
  setup.give(:tutu, none)
  expect setup == Setup(1)
}

test "a narwhal moves without disturbing the others" (narwhal: Narwhal, to: Rank) {
  var setup = Setup(1)
  setup.give(:wig, narwhal)
  setup.move(narwhal, to)
  expect setup.line[to] == narwhal and setup.wearer(:wig) == narwhal
  expect setup.line.filter(it => it != narwhal) == Narwhal.all.filter(it => it != narwhal)
}

test "a deal replaces the outfits, and leaves nobody bare" (first: Int, second: Int) {
  var setup = Setup(1)
  setup.deal(first)
  setup.deal(second)
  expect setup.items_in_use().size == 10
  expect Narwhal.all.all(narwhal => Item.all.any(item => setup.wearer(item) == narwhal))
}
