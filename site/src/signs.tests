import ./helpers { her_way_but }
import ./stages { follow }

fn minutes_for(step: Int, sign: Sign) -> Int? {
  stage = follow(her_way_but(step, :sign(sign)), :august)[step - 1]
  if stage.is_stalled { none } else { stage.minutes }
}

test "the signs of handling and browning come at the minutes worked out by hand" {
  expect minutes_for(1, :blended) == 4        // It gains 25% a minute.
  expect minutes_for(1, :smooth) == 8         // It gains 5 a minute, up to 40.
  expect minutes_for(1, :windowpane) is none  // Kneading takes so wet a dough only to 47.
  expect minutes_for(3, :resists) == 3        // It gains 34% a minute.
  expect minutes_for(5, :taut) == 4           // It gains 22% a minute, up to 85%.
  expect minutes_for(8, :golden) == 9         // It gains 2.4% a minute, from 15% to 35%.
  expect minutes_for(8, :conker) == 19        // Likewise, up to 60%.
}

test "each sign of rising shows at its own size, and not just short of it" {
  (sign, air) = each(
    (Sign.half_risen, 50_000),
    (Sign.slow_dent, 80_000),
    (Sign.doubled, 100_000),
    (Sign.tripled, 200_000),
  )
  expect shows(Dough { air }, sign) and not shows(Dough { air: air - 1 }, sign)
}

test "a loaf is hollow at 94 °C and cool at 35 °C, and raw dough is neither" {
  expect shows(Dough { peak_warmth: 9400 }, :hollow)
    and not shows(Dough { peak_warmth: 9399 }, :hollow)
  expect shows(Dough { is_baked: true, warmth: 3500 }, :cool)
  expect not shows(Dough { is_baked: true, warmth: 3501 }, :cool)
  expect not shows(Dough { warmth: 2000 }, each(Sign.cool, Sign.hollow))
}
