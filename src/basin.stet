// The shape of the basin. Heights are in millimetres above its deepest point, so that a height
// times an area in square metres is a volume in litres.

part proofs/basin

import ./accepted
import ./input { Input, Refusal }

// The area that the water covers when its surface is at this height.
pub data Contour { height_mm: Int, area_m2: Int }

// The litres that a basin of this shape holds below a height. It's what the claims go by, and has
// nothing in common with the code.
pub spec fn volume_below(contours: [Contour], height_mm: Int) -> Int {
  claim if widens_upward(contours) { result >= 0 }

  if contours.size < 2 { return 0 }

  last = contours.size - 1
  volume_below(contours[..last], height_mm)
    + volume_between(contours[last - 1], contours[last], height_mm)
}

// The depth of the water between two contours, times the mean of the areas at its bottom and its
// top, rounded down to a litre.
spec fn volume_between(bottom: Contour, top: Contour, height_mm: Int) -> Int {
  span = top.height_mm - bottom.height_mm
  depth = min(height_mm, top.height_mm) - bottom.height_mm
  if depth <= 0 { return 0 }

  depth * (bottom.area_m2 * (2 * span - depth) + top.area_m2 * depth) / (2 * span)
}

// Each contour is higher than the last, and no smaller.
pub spec fn widens_upward(contours: [Contour]) -> Bool {
  every i in 1..contours.size {
    contours[i - 1].height_mm < contours[i].height_mm
      and 0 <= contours[i - 1].area_m2 <= contours[i].area_m2
  }
}

// The part of the basin between two contours, over which the area grows evenly.
type Zone { bottom: Contour, top: Contour, litres_beneath: Int }

fn Zone.litres_below(self, height_mm: Int) -> Int {
  proved require @bottom.height_mm <= height_mm <= @top.height_mm
  proved require @bottom.height_mm < @top.height_mm and 0 <= @bottom.area_m2 <= @top.area_m2
  claim result == @litres_beneath + volume_between(@bottom, @top, height_mm)

  rise = height_mm - @bottom.height_mm
  span = @top.height_mm - @bottom.height_mm
  widening = Int(i128(@top.area_m2 - @bottom.area_m2) * (rise * rise) / (2 * span))
  proof volume_is_column_and_wedge(@bottom, @top, rise, span)
  @litres_beneath + @bottom.area_m2 * rise + widening
}

pub type Basin {
  pub readonly contours: ProofOnly<List<Contour>>,  // As the caller gave them.
  zones: List<Zone>,
  pub readonly crest_mm: Size,  // Water above this height spills.
  pub readonly capacity: Size,  // In litres.
} where zones.size >= 1
  claim widens_upward(@contours) and are_zones_of(@zones, @contours)
  claim @contours[0].height_mm == 0 and @crest_mm == @contours[@contours.size - 1].height_mm
  claim @capacity == volume_below(@contours, @crest_mm)

spec fn are_zones_of(zones: [Zone], contours: [Contour]) -> Bool {
  zones.size == contours.size - 1 and every i, zone in zones {
    zone.bottom == contours[i]
      and zone.top == contours[i + 1]
      and zone.litres_beneath == volume_below(contours[..i + 1], contours[i].height_mm)
  }
}

// The contours go from the deepest point up to the spillway's crest, and never get smaller.
pub fn Basin.new(contours: [Contour]) -> Basin fails Refusal {
  claim succeeds == accepted.is_basin(contours)
  claim if fails refusal { accepted.is_fault_in_basin(refusal, contours) }
  claim if succeeds { result.contours == contours }

  Input.contour_count.check(contours.size)
  Input.contour_height_mm.check_between(contours[0].height_mm, 0, 0, 0)
  Input.contour_area_m2.check(contours[0].area_m2)

  var zones = List<Zone>(), capacity = 0
  for i in 1..contours.size {
    // The zones and the capacity are those of the contours so far.
    invariant are_zones_of(zones, contours[..i])
    invariant capacity == volume_below(contours[..i], contours[i - 1].height_mm)

    (bottom, top) = (contours[i - 1], contours[i])
    Input.contour_height_mm.check_from(top.height_mm, bottom.height_mm + 1, i)
    Input.contour_area_m2.check_from(top.area_m2, max(bottom.area_m2, 1), i)
    zone = Zone { bottom, top, litres_beneath: capacity }
    capacity = zone.litres_below(top.height_mm)
    zones.push(zone)
    proof volume_in_zone(contours[..i + 1], i - 1, top.height_mm)
  }

  Input.basin_litres.check(capacity)
  crest_mm = contours[contours.size - 1].height_mm
  Basin { contours: proof_only(contours), zones, crest_mm, capacity }
}

fn Basin.zone_index(self, height_mm: Int) -> Size {
  claim result < @zones.size
  claim if 0 <= height_mm <= @crest_mm {
    @contours[result].height_mm <= height_mm <= @contours[result + 1].height_mm
  }

  min(@zones.partition_point(zone => zone.top.height_mm <= height_mm), @zones.size - 1)
}

pub fn Basin.litres_below(self, height_mm: Int) -> Int {
  require 0 <= height_mm <= @crest_mm
  claim result == volume_below(@contours, height_mm)

  proof volume_in_zone(@contours, @zone_index(height_mm), height_mm)
  @zones[@zone_index(height_mm)].litres_below(height_mm)
}

// Returns the height that this much water comes up to, rounded up. So there's water above every
// lower height. More than the basin holds comes up to the crest.
pub fn Basin.height_of(self, litres: Int) -> Size {
  claim result <= @crest_mm
  claim every height_mm in 0..@crest_mm {
    (height_mm < result) == (volume_below(@contours, height_mm) < litres)
  }

  proof volume_grows_everywhere(@contours)
  if litres <= 0 { return 0 }

  // An outlook spends most of its time here, so the zone is only looked up once.
  at = @zones.partition_point(zone => zone.litres_beneath < litres) - 1
  zone = @zones[at]
  var low = zone.bottom.height_mm, high = zone.top.height_mm
  proof volume_in_zone(@contours, at, low)
  proof heights_rise(@contours, 0, at)
  proof heights_rise(@contours, at + 1, @contours.size - 1)
  prove high == @crest_mm or volume_below(@contours, high) >= litres by {
    if at + 1 < @zones.size { volume_in_zone(@contours, at + 1, high) }
  }

  while low < high {
    invariant zone.bottom.height_mm <= low <= high <= zone.top.height_mm
    invariant low == 0 or volume_below(@contours, low - 1) < litres
    invariant high == @crest_mm or volume_below(@contours, high) >= litres

    middle = (low + high) / 2
    proof volume_in_zone(@contours, at, middle)
    if zone.litres_below(middle) < litres { low = middle + 1 } else { high = middle }
  }

  low
}

// Returns the area in m² half a millimetre above this height, so it isn't 0 even at a pointed
// floor.
pub fn Basin.area_at(self, height_mm: Int) -> F64 {
  Zone { bottom, top, .. } = @zones[@zone_index(height_mm)]
  span = F64(top.height_mm - bottom.height_mm)
  rise = min(F64(height_mm - bottom.height_mm) + 0.5, span)
  F64(bottom.area_m2) + F64(top.area_m2 - bottom.area_m2) * rise / span
}
