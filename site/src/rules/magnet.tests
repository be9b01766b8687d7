import ./samples { dressed, finished }
import ./setup { Narwhal }
import ./wardrobe { Item }

fn haul_of_clive(outfits: List<(Item, Narwhal)>) -> List<Item> {
  finished(dressed(outfits + [(:magnet, :clive)])).load_of(2).map(piece => piece.item)
}

test "the magnet steals from either neighbor, and no further" {
  expect haul_of_clive([(:thermometer, :bjorn)]) == [:magnet, :thermometer]
  expect haul_of_clive([(:thermometer, :dot)]) == [:magnet, :thermometer]
  expect haul_of_clive([(:thermometer, :agnes)]) == [:magnet]
}

test "it only steals steel" { expect haul_of_clive([(:carrot, :dot)]) == [:magnet] }

test "with a stolen battery, it reaches the end of the line" {
  expect haul_of_clive([(:thermometer, :edmund), (:battery, :bjorn)])
    == [:magnet, :battery, :thermometer]
}
