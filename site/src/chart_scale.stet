// The level chart's vertical scale. Shortages hang below 0, and spills stand above the brim.
import ../../share/forecast { Level }
import ../../share/units { Volume }

// The liters at the chart's edges.
pub data Scale { top: Int, bottom: Int } where bottom < top

// A huge spill or shortage is cut off, so that it can't squeeze the tank out of the picture.
pub fn Scale.around(capacity: Volume, levels: [Level]) -> Scale {
  spill = levels.map(level => level.spilled).max() else 0
  shortage = levels.map(level => Int(level.short)).max() else 0
  Scale { top: capacity + spill.clamp(0, capacity / 3), bottom: -min(shortage, capacity / 3) }
}

// How far down the chart a level is, from 0 to 100.
pub fn Scale.y(self, liters: Int) -> F64 {
  from_top = @top - liters.clamp(@bottom, @top)
  F64(from_top * 10_000 / (@top - @bottom)) / 100.0
}

// Round levels to draw lines at, leaving room for the brim's own label.
pub fn gridlines(capacity: Volume) -> List<Int> {
  var unit = 1
  while unit * 25 < capacity { unit *= 10 }
  step = [unit, unit * 2].first_where(size => size * 5 >= capacity) else (unit * 5)
  List.filled_by(5, index => index * step).filter(liters => liters * 10 <= capacity * 9)
}

expect gridlines(100_000) == [0, 20_000, 40_000, 60_000, 80_000]
expect gridlines(160_000) == [0, 50_000, 100_000]
expect gridlines(1) == [0]
