import random
import system { FakeDisk }
import ./geometry { Window }

with Fs, Disk, FileInfo, FileControl = FakeDisk.new()

fn listed(apartments: Apartments) -> List<(Text, List<Window>)> {
  all = apartments.batches.flat_map(batch => batch.unpack())
  List.filled_by(all.size, at => (apartments.names.get(at).utf8_lossy(), all[at]))
}

// Says whether the bytes were skimmed. If so, they have to read as they do the plain way.
fn is_skimmed(bytes: [u8], piece_size: Size = 100) -> Bool {
  io.save("windows", bytes)
  quick = windows("windows", piece_size) else return false
  text = bytes.utf8() else panic("it isn't UTF-8")
  expect listed(quick) == listed(input.windows(text))
  expect listed(quick) == input.plain_windows(text).map((name, own) => (name, own))
  true
}

const sample =
  "apartment,x,y,z,facing\nA,1,-2.5,3.25,90\nA,9999999.99,0.07,-0,90\nB,1,2,3,0.5\nA,4,5,6,7\n"

test "files as spreadsheets write them are skimmed" {
  expect is_skimmed(
    each(
      sample,
      sample.trim(),
      "\u{feff}" + sample.replace("\n", "\r\n"),
      sample.replace("\n", "\n\n").replace(",", " ,\t"),
      sample.replace("B", "\" شقة, ١ \"").replace("3.25", "\"3.255\""),
      sample.replace("9999999.99", "-10000000.000"),
      "z,note,facing,y,x,\"apartment\"\n1,,2,3,4,A\n5,\"a,b\",360,7,8,B",
      "apartment,x,y,z,facing",
      "apartment,x,y,z,facing,a,a\n",
    ),
    each(60, 100, 1000),
  )
}

test "rows that are wrong or odd are left to the plain reader" {
  row = each(
    "C,1,2,3",
    "C,1,2,3,4,5",
    ",1,2,3,4",
    ",,,,",
    "C,,2,3,4",
    "C,1,2,3,360.1",
    "C,1,2,3,-1",
    "C,10000000.001,2,3,4",
    "C,1e2,2,3,4",
    "C,1.,2,3,4",
    "C,-,2,3,4",
    "C\u{1},1,2,3,4",
    "C,1,2,3,4\r",
    "\"C\"\"\",1,2,3,4",
    "\"C\nD\",1,2,3,4",
    "C\"D,1,2,3,4",
    " \"C\",1,2,3,4",
    "\"C\" ,1,2,3,4",
    "C".repeat(100) + ",1,2,3,4",
  )
  expect not is_skimmed(sample + row + each("", "\r\nD,1,2,3,4.0000000000\n"))
}

test "headers that are wrong or odd are left to the plain reader" {
  header = each("", "\napartment,x,y,z,facing", "apartment,x,y,z", "apartment,x,y,z,facing,x")
  expect not is_skimmed(header + "\n")
}

test "a damaged file is left alone, or read as it is the plain way" (seed: u32) {
  var rng = random.new(Int(seed)), bytes = copy sample.bytes
  odd = concat([",,\"\"\r\n\n \t-.0159e/:", [0, 0xc2, 0xa0, 0xff]])
  for _ in 0..=rng.below(2) {
    (at, byte) = (rng.below(bytes.size), odd[rng.below(odd.size)])
    if rng.below(2) == 0 { bytes[at] = byte } else { bytes.insert(at, byte) }
  }

  _ = is_skimmed(bytes, 30 + rng.below(80))
}

test "whole centimeters are what rounding gives" (number: i32, places: u8) {
  (whole, fraction) = (Int(number) / 100 % 10_000_000, (Int(number).abs() % 100).zero_pad(2))
  text = "{whole}" + ["", ".{fraction[..1]}", ".{fraction}"][places % 3]
  var at = 0
  place = whole_centimeters(text + ",".repeat(16), edit at) else panic("it has few digits")
  expect (Int(place), at) == (centimeters(decimal(text)), text.size)
}
