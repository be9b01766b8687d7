import ./samples { dressed, finished }
import ./setup { Narwhal }
import ./wardrobe { Item }

fn haul_of_clive(outfits: List<(Item, Narwhal)>) -> List<Item> {
  finished(dressed(outfits + [(:magnet, :clive)])).load_of(2).map(piece => piece.item)
}

test "the magnet steals from either neighbor, and no further" {
  expect haul_of_clive([(:thermometer, :bjorn)]) == [:magnet, :thermometer]
  expect haul_of_clive([(:thermometer, :dot)]) == [:magnet, :thermometer]
  expect haul_of_clive([(:thermometer, :agnes)]) == [:magnet]
}

test "it only steals steel" { expect haul_of_clive([(:carrot, :dot)]) == [:magnet] }

test "with a stolen battery, it reaches the end of the line" {
  expect haul_of_clive([(:thermometer, :edmund), (:battery, :bjorn)])
    == [:magnet, :battery, :thermometer]
}

test "it takes one thing at a time, and takes back what the ice knocks off" {
  swim = finished(dressed([(:magnet, :clive), (:helmet, :dot), (:thermometer, :bjorn)]))
  thefts = swim.log.filter(entry => entry.event is :stolen(_, _, _))
  expect thefts[..2].map(entry => (entry.at, entry.event))
    == [(330, :stolen(:helmet, 3, 2)), (660, :stolen(:thermometer, 1, 2))]
  expect thefts[2].event == :stolen(:helmet, 3, 2)
}
