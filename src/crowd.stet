// Windows that are surveyed together, laid out for vector code.
import masks
import ./geometry { Window, unit }
import ./patches { Spot }
import ./rows { lanes, larger, offset, smaller }

// Where a crowd is. The vector code measures everything from `origin`, so that the numbers are
// small and an F32 holds them well.
pub data Stand {
  origin: Spot,
  radius: F32,  // more than any eye is from the origin, on the map
  low: F32,     // the lowest eye, above the origin
  height: F32,  // the most that any eye is above or below the origin
  floor: i32,   // the height of the lowest eye, or of the origin if that's lower
}

// The origin is in the middle of the eyes, at the height `level`.
pub fn Stand.new(eyes: [Spot], level: i32) -> Stand {
  require eyes.size > 0

  var first = eyes[0], last = eyes[0]
  for eye in eyes {
    first = Spot { x: min(first.x, eye.x), y: min(first.y, eye.y), z: min(first.z, eye.z) }
    last = Spot { x: max(last.x, eye.x), y: max(last.y, eye.y), z: max(last.z, eye.z) }
  }

  origin = Spot { x: (first.x + last.x) / 2, y: (first.y + last.y) / 2, z: level }
  var square = F32(0)
  for eye in eyes {
    (east, north) = (offset(eye.x, origin.x), offset(eye.y, origin.y))
    square = larger(square, east * east + north * north)
  }

  (low, high) = (offset(first.z, level), offset(last.z, level))
  radius = square.sqrt() * 1.0001 + 1.0
  Stand { origin, radius, low, height: larger(-low, high), floor: min(first.z, level) }
}

pub const bank_size = 64

// For each window of a bank, a mask of its lines to a patch.
pub type Lines = [u16; bank_size]

pub inline fn windows_where(test: fn(masks.Lane64) -> Bool) -> u64 {
  u64(masks.bitmask_x32(w => test(w))) | (u64(masks.bitmask_x32(w => test(w + 32))) << 32)
}

type Count = Int where 0 <= it <= bank_size

// Up to 64 windows. A mask of windows has a bit for each.
pub data Bank {
  size: Count = 0,
  east: [F32; bank_size] = [0.0; bank_size],  // These three place the eye.
  north: [F32; bank_size] = [0.0; bank_size],
  up: [F32; bank_size] = [0.0; bank_size],
  sine: [F32; bank_size] = [0.0; bank_size],  // These two say which way it faces.
  cosine: [F32; bank_size] = [0.0; bank_size],
  window: [u32; bank_size] = [0; bank_size],  // its place in the crowd
}

pub fn Bank.add(edit self, number: Size, window: Window, stand: Stand) {
  require @size < bank_size

  (k, eye) = (@size, Spot(window.eye()))
  @east[k] = offset(eye.x, stand.origin.x)
  @north[k] = offset(eye.y, stand.origin.y)
  @up[k] = offset(eye.z, stand.origin.z)
  @sine[k] = F32(window.facing.east) / F32(unit)
  @cosine[k] = F32(window.facing.north) / F32(unit)
  @window[k] = u32(number)
  @size += 1
}

pub inline fn Bank.add_from(edit self, other: Bank, from: masks.Lane64) {
  require @size < bank_size

  k = @size
  (@east[k], @north[k], @up[k]) = (other.east[from], other.north[from], other.up[from])
  (@sine[k], @cosine[k], @window[k]) = (other.sine[from], other.cosine[from], other.window[from])
  @size += 1
}

pub inline fn Bank.used(self) -> u64 {
  if @size == bank_size { u64.max_value() } else { (u64(1) << @size) - 1 }
}

pub type RowStart = Int where 0 <= it <= bank_size - lanes

// Calls `visit` with the first window of each row of 16 that's in use.
pub inline fn Bank.each_row(self, visit: fn(RowStart)) {
  visit(0)
  if @size > lanes { visit(lanes) }
  if @size > 2 * lanes { visit(2 * lanes) }
  if @size > 3 * lanes { visit(3 * lanes) }
}
