import ./basin { Basin, volume_below }

// The part of the basin that the stack of layers stands in. River water that's still on its way to
// the dam fills the upstream end, so it raises the surface before it joins the stack. That leaves
// the stack the same share of the basin's area at every height.
pub data Room {
  basin: read Basin,
  stacked: Int,  // The litres in the stack.
  stored: Int,   // The litres in the whole basin.
}

// The litres of the stack that there's room for below a height.
pub spec fn Room.share_below(self, height_mm: Int) -> Int {
  volume_below(@basin.contours, height_mm) * @stacked / max(@stored, 1)
}

// This much of the stack, from the floor up, has water at every height below `top_mm`, and no
// other.
pub spec fn Room.comes_up_to(self, litres: Int, top_mm: Int) -> Bool {
  0 <= top_mm <= @basin.crest_mm and every height_mm in 0..@basin.crest_mm {
    (height_mm < top_mm) == (@share_below(height_mm) < litres)
  }
}

pub fn Room.height_of(self, litres: Int) -> Size {
  claim if 1 <= @stacked <= @stored { @comes_up_to(litres, result) }

  @basin.height_of(litres.mul_div(@stored, @stacked, :ceiling) else panic("the stack is empty"))
}

pub fn Room.litres_below(self, height_mm: Int) -> Int {
  claim if 1 <= @stacked <= @stored { result == @share_below(height_mm) }

  @basin.litres_below(height_mm).mul_div(@stacked, @stored, :floor) else panic("the basin is dry")
}

pub fn Room.area_at(self, height_mm: Int) -> F64 {
  @basin.area_at(height_mm) * (F64(@stacked) / F64(@stored))
}
