// The crops, and the varieties that the page comes with.
import json { Json }
import ./growth { Needs }
import ./units { Scale, Warmth, celsius }

pub type Start = seeds | plants | tubers

// The temperatures are in °C. `packet_mean` is the mean temperature of the kind of place where a
// seed company counts a crop's days to maturity.
pub table Crop | label: Str   | start: Start | base: i8 | killed_at: i8 | packet_mean: i8 {
  tomato       | "Tomato"     | :plants      | 10       | 0             | 21
  pepper       | "Pepper"     | :plants      | 10       | 0             | 22
  corn         | "Sweet corn" | :seeds       | 10       | -1            | 21
  squash       | "Squash"     | :seeds       | 10       | 0             | 20
  melon        | "Melon"      | :seeds       | 10       | 0             | 22
  cucumber     | "Cucumber"   | :seeds       | 10       | 0             | 21
  bean         | "Bean"       | :seeds       | 10       | 0             | 20
  potato       | "Potato"     | :tubers      | 7        | -2            | 17
  carrot       | "Carrot"     | :seeds       | 4        | -4            | 17
  beet         | "Beet"       | :seeds       | 4        | -3            | 17
  cabbage      | "Cabbage"    | :plants      | 4        | -6            | 17
  pea          | "Pea"        | :seeds       | 4        | -5            | 15
}

pub Crop is Json

pub type PacketDays = Int where 1 <= it <= 365, "Give a number of days from 1 to 365."
pub type Total = Warmth where it > 0

pub data Variety { name: Text, crop: Crop, packet_days: PacketDays, total: Total }
pub Variety is Json

// Packets seldom give a warmth total, so this estimates one from the days that they do give.
pub fn Crop.total_for(self, packet_days: PacketDays) -> Total {
  Scale.celsius.warmth(u16(packet_days * (@packet_mean - @base)))
}

pub fn Variety.id(self) -> Text { "{@crop.name}/{@name}" }

// The count and its claims both start from this, so it has a claim of its own.
pub fn Variety.needs(self) -> Needs {
  claim result.total == @total
  claim result.base == @crop.base * Scale.celsius.steps
  claim result.killed_at == @crop.killed_at * Scale.celsius.steps

  Needs { base: celsius(@crop.base), total: @total, killed_at: celsius(@crop.killed_at) }
}

fn packets(crop: Crop, listed: [(Str, PacketDays)]) -> List<Variety> {
  listed.map(((name, packet_days)) => {
    Variety { name, crop, packet_days, total: crop.total_for(packet_days) }
  })
}

pub const varieties: List<Variety> = packets(:tomato, [
  ("Sub-Arctic Plenty", 50), ("Stupice", 55), ("Sungold", 60), ("Moskvich", 62),
])
  + packets(:tomato, [("Black Krim", 75), ("Brandywine", 90)])
  + packets(:pepper, [("Ace", 50), ("King of the North", 65), ("Habanero", 100)])
  + packets(:corn, [("Yukon Chief", 55), ("Earlivee", 63), ("Golden Bantam", 80)])
  + packets(:corn, [("Silver Queen", 92)])
  + packets(:squash, [("Black Beauty", 52), ("Gold Nugget", 85), ("Waltham Butternut", 105)])
  + packets(:melon, [("Minnesota Midget", 65), ("Blacktail Mountain", 73), ("Moon and Stars", 100)])
  + packets(:cucumber, [("Northern Pickling", 48), ("Marketmore", 65)])
  + packets(:bean, [("Provider", 50), ("Kentucky Wonder", 67), ("Jacob's Cattle", 90)])
  + packets(:potato, [("Red Norland", 70), ("Yukon Gold", 85), ("Russet Burbank", 120)])
  + packets(:carrot, [("Mokum", 54), ("Scarlet Nantes", 68), ("Autumn King", 110)])
  + packets(:beet, [("Early Wonder", 48), ("Lutz Green Leaf", 80)])
  + packets(:cabbage, [("Golden Acre", 62), ("January King", 150)])
  + packets(:pea, [("Sugar Ann", 52), ("Alderman", 78)])

expect Set.of(varieties.map(variety => variety.id())).size == varieties.size
expect Crop.all.all(crop => varieties.any(variety => variety.crop == crop))
expect Scale.celsius.degree_days(Crop.tomato.total_for(60)) == 660
