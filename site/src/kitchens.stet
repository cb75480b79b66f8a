// The kitchens that a recipe is tried in. Temperatures are in °C, `oven_error` is how far the oven
// runs above its dial, and `live_yeast` is the percentage of the yeast there that's still alive.
pub table Kitchen | title: Str    | room: Int | tap: Int | oven_error: Int | live_yeast: Int {
  january         | "January"     | 16        | 7        | 0               | 100
  august          | "August"      | 28        | 22       | 0               | 100
  flat            | "Jo’s flat"   | 22        | 15       | 30              | 100
  cottage         | "The cottage" | 18        | 10       | -20             | 75
}

// Kitchens are compared two at a time. Those at home are the ones that the recipe has to suit.
pub table Pair | label: Str {
  home         | "At home"
  away         | "Away from home"
}

pub fn Pair.kitchens(self) -> List<Kitchen> {
  match self {
    :home => [:january, :august]
    :away => [:flat, :cottage]
  }
}
