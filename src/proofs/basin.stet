// Facts about a basin's volumes.

part of basin

// A higher surface never holds less.
pub proof fn volume_grows(contours: [Contour], low: Int, high: Int) {
  require widens_upward(contours), low <= high
  claim volume_below(contours, low) <= volume_below(contours, high)

  if contours.size >= 2 {
    last = contours.size - 1
    volume_grows(contours[..last], low, high)
    zone_volume_grows(contours[last - 1], contours[last], low, high)
  }
}

proof fn zone_volume_grows(bottom: Contour, top: Contour, low: Int, high: Int) {
  require bottom.height_mm < top.height_mm, 0 <= bottom.area_m2 <= top.area_m2, low <= high
  claim volume_between(bottom, top, low) <= volume_between(bottom, top, high)

  span = top.height_mm - bottom.height_mm
  shallow = (low - bottom.height_mm).clamp(0, span)
  deep = (high - bottom.height_mm).clamp(0, span)
  volume_is_column_and_wedge(bottom, top, shallow, span)
  volume_is_column_and_wedge(bottom, top, deep, span)
  wedge_grows(top.area_m2 - bottom.area_m2, shallow, deep, span)
  prove bottom.area_m2 * shallow <= bottom.area_m2 * deep
}

proof fn wedge_grows(growth: Int, shallow: Int, deep: Int, span: Int) {
  require growth >= 0, 0 <= shallow <= deep, span >= 1
  claim growth * (shallow * shallow) / (2 * span) <= growth * (deep * deep) / (2 * span)
}

// The water in a zone is a column that stands on its bottom, and a wedge around that.
proof fn volume_is_column_and_wedge(bottom: Contour, top: Contour, depth: Int, span: Int) {
  require span == top.height_mm - bottom.height_mm, 0 <= depth <= span, span >= 1
  require 0 <= bottom.area_m2 <= top.area_m2
  claim volume_between(bottom, top, bottom.height_mm + depth)
    == bottom.area_m2 * depth + (top.area_m2 - bottom.area_m2) * (depth * depth) / (2 * span)
}

proof fn volume_grows_everywhere(contours: [Contour]) {
  require widens_upward(contours)
  claim every low: Int {
    every high: Int {
      if low <= high { volume_below(contours, low) <= volume_below(contours, high) }
    }
  } by {
    volume_grows(contours, low, high)
  }
}

// The zones beneath a height are full, and those above it are empty.
proof fn volume_in_zone(contours: [Contour], zone: Int, height_mm: Int) {
  require widens_upward(contours), 0 <= zone < contours.size - 1
  require contours[zone].height_mm <= height_mm <= contours[zone + 1].height_mm
  claim volume_below(contours, height_mm)
    == volume_below(contours[..zone + 1], contours[zone].height_mm)
      + volume_between(contours[zone], contours[zone + 1], height_mm)

  last = contours.size - 1
  if zone + 1 == last {
    full_above_crest(contours[..last], height_mm)
  } else {
    volume_in_zone(contours[..last], zone, height_mm)
    heights_rise(contours, zone + 1, last - 1)
  }
}

proof fn full_above_crest(contours: [Contour], height_mm: Int) {
  require widens_upward(contours), contours.size >= 1
  require height_mm >= contours[contours.size - 1].height_mm
  claim volume_below(contours, height_mm)
    == volume_below(contours, contours[contours.size - 1].height_mm)

  last = contours.size - 1
  if last >= 1 {
    full_above_crest(contours[..last], height_mm)
    full_above_crest(contours[..last], contours[last].height_mm)
  }
}

proof fn heights_rise(contours: [Contour], lower: Int, upper: Int) {
  require widens_upward(contours), 0 <= lower <= upper < contours.size
  claim contours[lower].height_mm <= contours[upper].height_mm

  if lower < upper { heights_rise(contours, lower, upper - 1) }
}
