// A parcel is a body of well-mixed water, such as a layer. Its water and silt are whole units, so
// that parcels can be split and merged any number of times without drifting.

import ./input { Input, Refusal, max_millidegrees, max_oxygen_mg_per_l, max_silt_mg_per_l }

// What a sample of water is like. 1,000 millidegrees are 1 °C, and 1,000 µg/L are 1 mg/L.
pub data Quality { millidegrees: Int, silt_ug_per_l: Int, oxygen_ug_per_l: Int }

pub fn Quality.check(self, index: Int) fails Refusal {
  Input.millidegrees.check(@millidegrees, index)
  Input.silt_ug_per_l.check(@silt_ug_per_l, index)
  Input.oxygen_ug_per_l.check(@oxygen_ug_per_l, index)
}

pub const seconds_per_day = 86_400.0
pub const gravity = 9.81
pub const water_kg_per_m3 = 1000.0

pub const max_celsius = F64(max_millidegrees) / 1000.0
pub const max_oxygen = F64(max_oxygen_mg_per_l)

pub type Celsius = F64 where 0.0 <= it <= max_celsius
pub type Oxygen = F64 where 0.0 <= it <= max_oxygen  // In mg/L.

// The most silt that this much water can carry still fits in an Int.
pub type Litres = Int where 1 <= it <= 90_000_000_000_000

pub data Parcel { litres: Litres, silt_mg: Int, celsius: Celsius, oxygen: Oxygen }
  where 0 <= silt_mg <= litres * max_silt_mg_per_l

// The quality has to have been checked.
pub fn Parcel.new(litres: Litres, quality: Quality) -> Parcel {
  claim result.litres == litres
  claim if quality.silt_ug_per_l >= 0 { result.silt_mg == litres * quality.silt_ug_per_l / 1000 }

  Parcel {
    litres,
    silt_mg: litres.mul_div(quality.silt_ug_per_l, 1000, :floor) else panic("unchecked silt"),
    celsius: F64(quality.millidegrees) / 1000.0,
    oxygen: F64(quality.oxygen_ug_per_l) / 1000.0,
  }
}

// It's this much silt in this much water, rounded up to a µg/L.
pub spec fn is_concentration(ug_per_l: Int, silt_mg: Int, litres: Int) -> Bool {
  (ug_per_l - 1) * litres < silt_mg * 1000 <= ug_per_l * litres
}

pub fn Parcel.quality(self) -> Quality {
  claim is_concentration(result.silt_ug_per_l, @silt_mg, @litres)
  claim (F64(result.millidegrees) - @celsius * 1000.0).abs() <= 0.501
  claim (F64(result.oxygen_ug_per_l) - @oxygen * 1000.0).abs() <= 0.501

  Quality {
    millidegrees: whole(@celsius * 1000.0),
    silt_ug_per_l: @silt_mg.mul_div(1000, @litres, :ceiling) else panic("more silt than water"),
    oxygen_ug_per_l: whole(@oxygen * 1000.0),
  }
}

pub fn Parcel.m3(self) -> F64 { F64(@litres) / 1000.0 }
pub fn Parcel.kg_per_m3(self) -> F64 { F64(@density()) / 1e6 }
pub fn Parcel.silt_mg_per_l(self) -> F64 { F64(@silt_mg) / F64(@litres) }

// Rounds an amount that the model has worked out to the nearest whole unit.
pub fn whole(amount: F64) -> Int {
  amount.round().to_int() else panic("{amount} is out of range")
}

// Returns the density in µg/L, of which a million are 1 kg/m³. It's a whole number, so that any two
// parcels have a definite order.
pub fn Parcel.density(self) -> Int {
  // This is the formula of Tanaka and others (2001), in which water is densest just under 4 °C.
  from_densest = @celsius - 3.983035
  expansion =
    from_densest * from_densest * (@celsius + 301.797) / (522528.9 * (@celsius + 69.34881))

  // Silt is 2.65 times as dense as the water that it displaces, so each mg adds 623 µg.
  clear_water = (999_974_950.0 * (1.0 - expansion)).to_int() else never
  clear_water + (@silt_mg.mul_div(623, @litres, :floor) else never)
}

// Mixes two parcels into one.
pub fn merge(a: Parcel, b: Parcel) -> Parcel {
  claim result.litres == a.litres + b.litres
  claim result.silt_mg == a.silt_mg + b.silt_mg

  litres = a.litres + b.litres
  share = F64(b.litres) / F64(litres)
  Parcel {
    litres,
    silt_mg: a.silt_mg + b.silt_mg,
    celsius: toward(a.celsius, b.celsius, share),
    oxygen: toward(a.oxygen, b.oxygen, share),
  }
}

// Divides a parcel into one of the given size, and the rest.
pub fn Parcel.split(self, litres: Int) -> (Parcel, Parcel) {
  require 1 <= litres < @litres
  claim result.0.litres == litres and result.0.litres + result.1.litres == @litres
  claim result.0.silt_mg + result.1.silt_mg == @silt_mg

  // The silt is shared in proportion, to within a milligram.
  claim (result.0.silt_mg * @litres - @silt_mg * litres).abs() < @litres

  silt_mg = @silt_mg.mul_div(litres, @litres, :floor) else never
  part = Parcel { ..self, litres, silt_mg }
  rest = Parcel { ..self, litres: @litres - litres, silt_mg: @silt_mg - silt_mg }
  (part, rest)
}

// Adds as much of this silt as the water can carry, and returns the rest.
pub fn Parcel.absorb(edit self, silt_mg: Int) -> Int {
  require silt_mg >= 0
  claim @litres == old @litres and @silt_mg + result == old @silt_mg + silt_mg
  claim result >= 0

  absorbed = min(silt_mg, @litres * max_silt_mg_per_l - @silt_mg)
  @silt_mg += absorbed
  silt_mg - absorbed
}

// Removes and returns the silt that settles out while it falls this many times the parcel's
// thickness. The parcel stays well mixed, so it never quite clears.
pub fn Parcel.drop_silt(edit self, thicknesses: F64) -> Int {
  claim @litres == old @litres and @silt_mg + result == old @silt_mg

  dropped = share_of(@silt_mg, 1.0 - (-thicknesses).exp())
  @silt_mg -= dropped
  dropped
}

// Returns a share, from 0 to 1, of an amount. A float can round a large one up past the whole.
pub fn share_of(amount: Int, share: F64) -> Int { min(whole(F64(amount) * share), amount) }

// Returns the oxygen that water at this temperature settles at, when it's open to the air at sea
// level.
pub fn saturated_oxygen(celsius: Celsius) -> Oxygen { 468.0 / (31.6 + celsius) }

// Goes a share of the way, from 0 to 1, between two values. Rounding can't take it past either.
pub fn toward(from: F64, to: F64, share: F64) -> F64 {
  (from + (to - from) * share).clamp(min(from, to), max(from, to))
}
