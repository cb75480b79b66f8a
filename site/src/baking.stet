// The latest bake. It keeps its own copy of the cards, since the recipe may have changed since.
import ./bench
import ./kitchens { Kitchen }
import ./recipe { Card }
import ./trial { try_out }

pub const shown_kitchens: List<Kitchen> = [:january, :august]

var baked_cards = List<Card>()

pub live trials = shown_kitchens.filter_map(kitchen => try_out(@baked_cards, kitchen))
pub live is_out_of_date = not @trials.is_empty() and @baked_cards != bench.cards

pub fn bake() {
  @baked_cards = bench.cards
  Window.scroll_to("kitchens")
}
