// What a trainee enters about the ship. Weights are in whole kilograms, and lengths are in metres
// with two decimals, so the `units` of a length are whole centimetres.
import json { Json }

pub type Metres = Decimal(2)

pub type Length = Metres where 10 <= it <= 200, "Enter 10 to 200 metres."
pub type Beam = Metres where 4 <= it <= 30, "Enter 4 to 30 metres."
pub type Depth = Metres where 1.5 <= it <= 20, "Enter 1.5 to 20 metres."
pub type Height = Metres where 0 <= it <= 40, "Enter 0 to 40 metres."
pub type Span = Metres where 0.1 <= it <= 60, "Enter 0.1 to 60 metres."
pub type Boom = Metres where 1 <= it <= 25, "Enter 1 to 25 metres."

// A distance from the centreline, which is positive to starboard.
pub type Offset = Metres where -15 <= it <= 15, "Enter -15 to 15 metres."

pub type Kilograms = Int where 0 <= it <= 50_000_000, "Enter 0 to 50,000,000 whole kilograms."

pub type HullWeight = Int
  where 1000 <= it <= 50_000_000, "Enter 1,000 to 50,000,000 whole kilograms."

pub type Rating = Int where 100 <= it <= 500_000, "Enter 100 to 500,000 whole kilograms."
pub type PackWeight = Int where 1 <= it <= 500_000, "Enter 1 to 500,000 whole kilograms."
pub type Percent = Int where 0 <= it <= 100, "Enter 0 to 100 percent."
pub type Bays = Int where 1 <= it <= 4, "Enter 1 to 4 bays."

// A density is in kilograms to the cubic metre.
pub table Liquid | label: Str    | density: Int {
  sea_water      | "Sea water"   | 1025
  fresh_water    | "Fresh water" | 1000
  coconut_oil    | "Coconut oil" | 920
  diesel         | "Diesel"      | 850
}

pub const sea_density = 1025

// A watertight box. Its weight is that of the empty ship with her crane, and `centre` is how far
// above the keel that weight acts.
pub data Hull is Json { length: Length, beam: Beam, depth: Depth, kg: HullWeight, centre: Height }

// A lot of cargo, whose centre is `height` above the keel. It can be split to the kilogram, unless
// it `is_one_piece`. `ordered_kg` is the weight to go ashore, as it was entered. `pack_kg` is the
// weight of one bag or pallet, and is 1 if the lot is loose.
pub data Lot is Json {
  name: Text,
  kg: Kilograms,
  height: Height,
  offset: Offset,
  is_one_piece: Bool = false,
  ordered_kg: Kilograms = 0,
  pack_kg: PackWeight = 1,
}

// The largest tank that can be entered holds this much sea water.
const largest_capacity = 60 * 60 * 60 * sea_density

pub type Contents = Int where 0 <= it <= largest_capacity

// How full a tank is, as a fraction.
pub data Share is Json { part: Contents, whole: Contents } where part <= whole and whole > 0

// A box whose `floor` is measured from the keel. Walls that run fore and aft divide it into bays.
// The pump can leave it between two percents, and then `pumped` counts in place of `fill`.
pub data Tank is Json {
  name: Text,
  liquid: Liquid,
  fill: Percent,
  length: Span,
  width: Span,
  height: Span,
  floor: Height,
  offset: Offset,
  bays: Bays = 1,
  pumped: Share? = none,
}

// The crane works over the starboard side. Its `reach` is measured from that side and its `height`
// from the deck, so its tip is clear of any hull.
pub data Crane is Json { reach: Boom, height: Boom, rating: Rating }

pub data Ship is Json { hull: Hull, crane: Crane, lots: List<Lot>, tanks: List<Tank> }

Liquid is Json

// A cubic metre has this many cubic centimetres.
pub const cubic_metre = 1_000_000

pub fn Tank.share(self) -> Share { @pumped else Share { part: @fill, whole: 100 } }

// A slack tank is partly filled, so its liquid can run to the low side.
pub fn Tank.is_slack(self) -> Bool { 0 < @share().part < @share().whole }

// The nearest percent, except that a slack tank never reads as empty or full.
pub fn Tank.percent(self) -> Percent {
  spec part = @share().part
  spec whole = @share().whole
  claim (result == 0) == (part == 0) and (result == 100) == (part == whole)
  claim result == 1 or 200 * part >= (2 * result - 1) * whole
  claim result == 99 or 200 * part < (2 * result + 1) * whole

  share = @share()
  nearest = (200 * share.part + share.whole) / (2 * share.whole)
  if @is_slack() { nearest.clamp(1, 99) } else { nearest }
}

// What the liquid would weigh at `fill`, to the nearest kilogram.
fn Tank.kg_at(self, fill: Percent) -> Contents {
  // It's within half a kilogram of volume × density × the share that's filled.
  spec exact = @length.units * @width.units * @height.units * @liquid.density * fill
  spec kilogram = 100 * 100 * 100 * 100
  claim 2 * exact - kilogram < 2 * kilogram * result <= 2 * exact + kilogram

  volume = @length.units * @width.units * @height.units
  (volume * fill * @liquid.density + 50 * cubic_metre) / (100 * cubic_metre)
}

pub fn Tank.capacity(self) -> Contents {
  claim result == @kg_at(100) and result > 0

  @kg_at(100)
}

// The liquid's weight, to the nearest kilogram.
pub fn Tank.kg(self) -> Int {
  claim 0 <= result <= @capacity()
  claim match @pumped {
    some(share) =>
      -share.whole < 2 * (result * share.whole - @capacity() * share.part) <= share.whole
    none => result == @kg_at(@fill)
  }

  share = @pumped else return @kg_at(@fill)
  (2 * @capacity() * share.part + share.whole) / (2 * share.whole)
}

pub fn Tank.room(self) -> Int { @capacity() - @kg() }

// What its slider does.
pub fn Tank.fill_to(edit self, fill: Percent) {
  claim @percent() == fill and @kg() == @kg_at(fill)

  (@fill, @pumped) = (fill, none)
}

// The same tank with just `kg` in it.
pub fn Tank.holding(self, kg: Int) -> Tank {
  require 0 <= kg <= @capacity()
  claim result.kg() == kg and result.is_slack() == (0 < kg < @capacity())
  claim result == Tank { ..self, fill: result.fill, pumped: result.pumped }

  // A page from before there was a pump reads only `fill`, so that's kept as near as it can be.
  tank = Tank { ..self, pumped: Share { part: kg, whole: @capacity() } }
  Tank { ..tank, fill: tank.percent() }
}

// The centimetres from the keel to the middle of the liquid, rounded up.
pub fn Tank.centre(self) -> Int {
  // Twice its height above the floor is the liquid's depth, and it's never put lower than that.
  spec part = @share().part
  spec whole = @share().whole
  claim whole * 2 * (result - 1 - @floor.units) < @height.units * part
  claim whole * 2 * (result - @floor.units) >= @height.units * part
  claim @floor.units <= result <= @floor.units + @height.units

  share = @share()
  @floor.units + (@height.units * share.part).ceil_div(2 * share.whole)
}

// The free surface moment that it has whenever it's slack, which is density × length × width³ ÷ 12
// for each bay, in kilogram-centimetres. It's rounded up, which errs toward less stability.
pub fn Tank.slosh_if_slack(self) -> Int {
  claim result > 0

  // Each bay has 1 ÷ bays of the width, so both sides are multiplied by bays³.
  spec cubed = @width.units * @width.units * @width.units
  spec exact = @bays * @liquid.density * @length.units * cubed
  spec unit = 12 * 100 * 100 * 100 * @bays * @bays * @bays
  claim (result - 1) * unit < exact <= result * unit

  width = i128(@width.units)
  inertia = width * width * width * @length.units * @liquid.density
  divisor = 12 * cubic_metre * @bays * @bays
  Int((inertia + divisor - 1) / divisor)
}

pub fn Tank.slosh(self) -> Int {
  claim result >= 0
  claim (result == 0) == (@share().part == 0 or @share().part == @share().whole)
  claim result == 0 or result == @slosh_if_slack()

  if @is_slack() { @slosh_if_slack() } else { 0 }
}

// The centimetres from the keel to the crane's tip.
pub fn Ship.tip_height(self) -> Int {
  claim result - @hull.depth.units == @crane.height.units

  @hull.depth.units + @crane.height.units
}

// The centimetres from the centreline to the crane's tip when it's swung right out.
pub fn Ship.tip_offset(self) -> Int {
  // It's the crane's reach past her side. An odd beam puts it half a centimetre further, not
  // nearer.
  claim 0 <= 2 * (result - @crane.reach.units) - @hull.beam.units <= 1

  @hull.beam.units.ceil_div(2) + @crane.reach.units
}

// Whether taking `kg` would take part of a lot that's one piece.
pub spec fn Lot.is_broken_by(self, kg: Int) -> Bool { @is_one_piece and 0 < kg < @kg }

// Whether taking `kg` would take part of a pack. All of the lot may have odd kilograms over.
pub spec fn Lot.splits_a_pack(self, kg: Int) -> Bool {
  not @is_one_piece and kg != @kg and kg % @pack_kg != 0
}

// The weight per pack that counts, since a piece ignores its own.
pub fn Lot.pack(self) -> PackWeight {
  if @is_one_piece { 1 } else { @pack_kg }
}

// What its order comes to. More than is aboard counts as what's aboard, and any order for a piece
// means all of it.
pub fn Lot.to_go(self) -> Kilograms {
  claim result <= @kg and not @is_broken_by(result)
  claim (result == 0) == (@ordered_kg == 0 or @kg == 0)
  claim @is_one_piece or result == @kg or result == @ordered_kg
  claim @is_one_piece or result <= @ordered_kg

  if @is_one_piece and @ordered_kg > 0 { @kg } else { min(@ordered_kg, @kg) }
}

pub fn Lot.fits(self, hull: Hull) -> Bool { 2 * @offset.units.abs() <= hull.beam.units }

pub fn Tank.fits(self, hull: Hull) -> Bool {
  @length <= hull.length
    and 2 * @offset.units.abs() + @width.units <= hull.beam.units
    and @floor.units + @height.units <= hull.depth.units
}

// The names of the lots and tanks that don't fit.
pub fn Ship.misfits(self) -> List<Text> {
  @lots.filter(lot => not lot.fits(@hull)).map(lot => lot.name)
    + @tanks.filter(tank => not tank.fits(@hull)).map(tank => tank.name)
}
