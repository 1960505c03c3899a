// Names for a made-up town and what's in it.
import random { Rng }

const town_starts =
  "Ash Bram Cald Dun Ever Fen Harl Kings Lang Marl Ox Pen Red Stan Wex".words().list()

const town_ends = "bridge ford mouth wick bury haven minster stead".words().list()

// There's one of these for each row of the grid, and one of the trades for each column.
const trees = """
  Acacia Alder Almond Aspen Beech Birch Cedar Cherry Chestnut Damson Elder Elm Hawthorn Hazel Holly
  Juniper Larch Laurel Linden Maple Mulberry Poplar Rowan Willow
  """.words()
  .list()

const trades = """
  Archer Baker Barber Brewer Butcher Carter Chandler Cooper Cutler Draper Dyer Farrier Fisher
  Fletcher Fuller Glover Hatter Joiner Mason Mercer Miller Potter Roper Saddler Sawyer Skinner
  Tanner Thatcher Weaver Wheeler
  """.words()
  .list()

pub fn town(edit rng: Rng) -> Text {
  "{town_starts[rng.below(town_starts.size)]}{town_ends[rng.below(town_ends.size)]}"
}

pub fn row(number: Int) -> Str { trees[number] }

pub fn column(number: Int) -> Str { trades[number] }
