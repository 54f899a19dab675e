// The shape of the basin. Heights are in millimetres above its deepest point, so that a height
// times an area in square metres is a volume in litres.

import ./input { Input, Refusal }

// The area that the water covers when its surface is at this height.
pub data Contour { height_mm: Int, area_m2: Int }

// The part of the basin between two contours, over which the area grows evenly.
type Zone { bottom: Contour, top: Contour, litres_beneath: Int }

fn Zone.litres_below(self, height_mm: Int) -> Int {
  rise = height_mm - @bottom.height_mm
  span = @top.height_mm - @bottom.height_mm
  widening = (@top.area_m2 - @bottom.area_m2).mul_div(rise * rise, 2 * span, :floor)
  @litres_beneath + @bottom.area_m2 * rise + (widening else panic("a zone has no height"))
}

pub type Basin {
  zones: List<Zone>,
  pub readonly crest_mm: Size,  // Water above this height spills.
  pub readonly capacity: Size,  // In litres.
} where zones.size >= 1

// The contours go from the deepest point up to the spillway's crest, and never get smaller.
pub fn Basin.new(contours: [Contour]) -> Basin fails Refusal {
  Input.contour_count.check(contours.size)
  Input.contour_height_mm.check_between(contours[0].height_mm, 0, 0, 0)
  Input.contour_area_m2.check(contours[0].area_m2)

  var zones = List<Zone>(), capacity = 0
  for i in 1..contours.size {
    (bottom, top) = (contours[i - 1], contours[i])
    Input.contour_height_mm.check_from(top.height_mm, bottom.height_mm + 1, i)
    Input.contour_area_m2.check_from(top.area_m2, max(bottom.area_m2, 1), i)
    zone = Zone { bottom, top, litres_beneath: capacity }
    capacity = zone.litres_below(top.height_mm)
    zones.push(zone)
  }

  Input.basin_litres.check(capacity)
  Basin { zones, crest_mm: contours[contours.size - 1].height_mm, capacity }
}

fn Basin.zone_at(self, height_mm: Int) -> Zone {
  @zones[min(@zones.partition_point(zone => zone.top.height_mm <= height_mm), @zones.size - 1)]
}

pub fn Basin.litres_below(self, height_mm: Int) -> Int {
  require 0 <= height_mm <= @crest_mm

  @zone_at(height_mm).litres_below(height_mm)
}

// Returns the height that this much water comes up to, rounded up. So there's water above every
// lower height. More than the basin holds comes up to the crest.
pub fn Basin.height_of(self, litres: Int) -> Size {
  claim result <= @crest_mm
  claim result == 0 or @litres_below(result - 1) < litres
  claim litres == 0 or result == @crest_mm or @litres_below(result) >= litres
  claim if litres == 0 { result == 0 }

  if litres == 0 { return 0 }

  var low = 0, high = @crest_mm
  while low < high {
    middle = (low + high) / 2
    if @litres_below(middle) < litres { low = middle + 1 } else { high = middle }
  }

  low
}

// Returns the area in m² half a millimetre above this height, so it isn't 0 even at a pointed
// floor.
pub fn Basin.area_at(self, height_mm: Int) -> F64 {
  Zone { bottom, top, .. } = @zone_at(height_mm)
  span = F64(top.height_mm - bottom.height_mm)
  rise = min(F64(height_mm - bottom.height_mm) + 0.5, span)
  F64(bottom.area_m2) + F64(top.area_m2 - bottom.area_m2) * rise / span
}
