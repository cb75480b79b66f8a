import ./helpers { her_way_but }
import ./recipe { Card, her_way }
import ./stages { follow, loaf_of }
import ./weights { Portion }

fn baked(cards: [Card]) -> Dough { loaf_of(follow(cards, :august)) }

fn widest(loaf: Dough) -> F64 { holes_in(loaf, 0).map(hole => hole.radius).max() else 0.0 }

test "the longer the last rise, the larger the holes and the loaf" {
  (dense, hers) = (baked(her_way_but(6, :clock(10))), baked(her_way))
  cavernous = baked(her_way_but(6, :clock(100)))
  expect widest(dense) * 1.5 < widest(hers) < widest(cavernous) / 1.5
  expect profile_of(dense).height < profile_of(hers).height < profile_of(cavernous).height
}

test "a slack skin makes a low, wide loaf, and a torn dough a sunken one" {
  (hers, sprawling) = (profile_of(baked(her_way)), profile_of(baked(her_way_but(5, :clock(1)))))
  expect sprawling.width > hers.width and sprawling.height < hers.height
  expect hers.dip == 0.0 and profile_of(baked(her_way_but(6, :clock(240)))).dip > 0.2
}

test "a loaf of any weights fits on the board, with its holes inside it" (portion: Portion) {
  var cards = her_way
  cards[0].work = :mix(portion, :tap)
  profile = profile_of(baked(cards))
  expect profile.width <= max_width and profile.height <= max_height + 0.001
  for hole in holes_in(baked(cards), 0) {
    expect hole.center.x.abs() < profile.width / 2.0 and -profile.height < hole.center.y < 1.0
  }
}
