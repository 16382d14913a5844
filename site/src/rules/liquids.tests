import ./mix { drops_of }
import ./vector { xy }

const in_the_air = Course.falling(Vector {}, Vector {})

test "a drop goes from the lemon to a cup, and out again to a puddle" {
  var liquids = Liquids(drops_of(lemon: 1), [drops_of(juice: 3)], 300)
  liquids.squeeze(in_the_air)
  expect not liquids.have_landed()
  liquids.land_in(0, 0)
  expect liquids.have_landed() and liquids.held == [drops_of(juice: 3, lemon: 1)]
  liquids.spill(0, in_the_air)
  liquids.land_on_table(0, 10.0)
  expect liquids.puddles == [Puddle { x: 10, mix: Mix { juice: 750, lemon: 250 } }]
}

test "drops that land close together share a puddle" {
  var liquids = Liquids(drops_of(lemon: 3), [], 300)
  for x in [0.0, 20.0, 100.0] {
    liquids.squeeze(in_the_air)
    liquids.land_on_table(0, x)
  }

  expect liquids.puddles.map(puddle => (puddle.x, puddle.mix.in_drops())) == [(10, 2.0), (100, 1.0)]
}

test "lemon that falls near the edge of a wide puddle turns it pink" {
  var liquids = Liquids(drops_of(lemon: 10), [drops_of(juice: 50)], 300)
  for _ in 0..50 {
    liquids.spill(0, in_the_air)
    liquids.land_on_table(0, 0.0)
  }

  for _ in 0..10 {
    liquids.squeeze(in_the_air)
    liquids.land_on_table(0, 45.0)
  }

  expect liquids.puddles.map(puddle => puddle.mix.hue()) == [:pink]
}

test "a drop weighs on a piece while it trickles, and not while it falls" {
  var liquids = Liquids(drops_of(lemon: 1), [Mix {}], 300)
  liquids.squeeze(in_the_air)
  expect liquids.loads().sum(load => load.parts) == 0
  liquids.steer(0, :trickling(0, xy(5, 8)))
  expect liquids.loads().has(Load { piece: 0, parts: 1000, at: xy(5, 8) })
}
