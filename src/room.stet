import ./basin { Basin }

// The part of the basin that the stack of layers stands in. River water that's still on its way to
// the dam fills the upstream end, so it raises the surface before it joins the stack. That leaves
// the stack the same share of the basin's area at every height.
pub data Room {
  basin: read Basin,
  stacked: Int,  // The litres in the stack.
  stored: Int,   // The litres in the whole basin.
}

pub fn Room.height_of(self, litres: Int) -> Size {
  @basin.height_of(litres.mul_div(@stored, @stacked, :ceiling) else panic("the stack is empty"))
}

pub fn Room.litres_below(self, height_mm: Int) -> Int {
  @basin.litres_below(height_mm).mul_div(@stacked, @stored, :floor) else panic("the basin is dry")
}

pub fn Room.area_at(self, height_mm: Int) -> F64 {
  @basin.area_at(height_mm) * (F64(@stacked) / F64(@stored))
}
