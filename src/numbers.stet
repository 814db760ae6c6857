// A list of numbers in few bytes, which is proved to read back as it was written.
import leb128

spec fn encoded(numbers: [u64]) -> List<u8> {
  numbers.flat_map(number => leb128.encoding(Int(number)))
}

pub type Numbers { bytes: List<u8> = [], pub readonly items: ProofOnly<List<u64>> = proof_only([]) }
  claim @bytes == encoded(@items)

pub fn Numbers.new() -> Numbers { Numbers {} }

pub fn Numbers.byte_count(self) -> Size {
  claim (result == 0) == @items.is_empty()

  @bytes.size
}

pub fn Numbers.reserve(edit self, byte_count: Size) { @bytes.reserve_exact(byte_count) }

pub fn Numbers.clear(edit self) {
  @bytes.clear()
  @items = proof_only([])
}

pub inline fn Numbers.push(edit self, number: u64) {
  claim @items == old @items + [number]

  leb128.put(edit @bytes, number)
  @items = proof_only(@items + [number])
}

pub fn Numbers.extend(edit self, more: Numbers) {
  claim @items == old @items + more.items

  @bytes.extend(more.bytes)
  @items = proof_only(@items + more.items)
}

pub type Reader { bytes: [u8], at: Int, pub readonly rest: ProofOnly<List<u64>> }
  claim 0 <= @at <= @bytes.size and @bytes[@at..] == encoded(@rest)

pub inline fn Numbers.reader(self) -> Reader {
  claim result.rest == @items

  Reader { bytes: @bytes, at: 0, rest: @items }
}

pub inline fn Reader.is_done(self) -> Bool {
  claim result == @rest.is_empty()

  @at == @bytes.size
}

pub inline fn Reader.next(edit self) -> u64 {
  proved require not @rest.is_empty()
  claim result == (old @rest)[0] and @rest == (old @rest)[1..]

  prove encoded(@rest) == leb128.encoding(Int(@rest[0])) + encoded(@rest[1..])
  number = leb128.read(@bytes, edit @at) else panic("only whole numbers are written")
  @rest = proof_only(@rest[1..])
  number
}
