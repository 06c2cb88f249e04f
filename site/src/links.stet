// A puzzle as part of an address: the number of stencils, and then each one's doors in hex.
import ./cutter { most_stencils }
import ./picture { Picture, door_count }
import ./stencil { Stencil }

const doors_per_digit = 4
const digit_count = door_count / doors_per_digit

// A digit holds four doors, and the first of them is its lowest bit.
spec fn is_set(code: [u8], door: Int) -> Bool {
  code.get(door / 4) is some(byte)
    and byte.to_digit(16) is some(digit)
    and ((digit >> (door % 4)) & 1) == 1
}

pub fn encode_picture(picture: Picture) -> Text {
  claim is_picture(result)
  claim every door in 0..door_count { is_set(result, door) == picture.has(door) }

  var code = ""
  for place in 0..digit_count {
    invariant code.size == place
    invariant every door in 0..place * doors_per_digit { is_set(code, door) == picture.has(door) }

    var digit = 0
    for bit in 0..doors_per_digit {
      if picture.has(place * doors_per_digit + bit) { digit |= 1 << bit }
    }

    prove 0 <= digit < 16
    prove every bit in 0..doors_per_digit {
      (((digit >> bit) & 1) == 1) == picture.has(place * doors_per_digit + bit)
    }

    code.add(digit.hex(1))
  }

  code
}

pub fn decode_picture(code: Str) -> Picture? {
  claim (result is not none) == is_picture(code)
  claim if result is some(picture) {
    every door in 0..door_count { picture.has(door) == is_set(code, door) }
  }

  if code.size != digit_count { return none }
  var digits = List<Int>()
  for byte in code.bytes { digits.push(try byte.to_digit(16)) }

  Picture.of(door => ((digits[door / doors_per_digit] >> (door % doors_per_digit)) & 1) == 1)
}

spec fn is_picture(code: [u8]) -> Bool {
  code.size == digit_count and every byte in code { byte.to_digit(16) is not none }
}

// The parts of a link after its count are these stencils, in order.
spec fn spells(parts: [[u8]], solution: [Stencil]) -> Bool {
  parts.size == solution.size and every index, part in parts {
    is_picture(part)
      and every door in 0..door_count { is_set(part, door) == solution[index].covers(door) }
  }
}

spec fn is_link(code: Str) -> Bool {
  (count, some(rest)) = code.cut('-') else return false
  parts = rest.bytes.parts('-')
  count.to_int() == parts.size and parts.size <= most_stencils and every part in parts {
    is_picture(part) and any door in 0..door_count { is_set(part, door) }
  }
}

pub fn encode(solution: [Stencil]) -> Text {
  claim if solution.size > 0 {
    result.cut('-') is (count, some(rest))
      and count.to_int() == solution.size
      and spells(rest.bytes.parts('-'), solution)
  }

  var parts = List<Text>()
  for at, stencil in solution {
    invariant spells(parts.map(part => part.bytes), solution[..at])

    parts.push(encode_picture(stencil.footprint()))
  }

  prove every part in parts { not part.bytes.has('-') }
  rest = parts.join("-")
  prove if parts.size > 0 { rest.bytes.parts('-') == parts.map(part => part.bytes) }
  "{solution.size}-{rest}"
}

// The count stops a link that was cut short from passing for a smaller puzzle.
pub fn decode(code: Str) -> List<Stencil>? {
  claim if result is some(solution) { 1 <= solution.size <= most_stencils }
  claim if result is some(solution) {
    code.cut('-') is (count, some(rest))
      and count.to_int() == solution.size
      and spells(rest.bytes.parts('-'), solution)
  }

  claim if is_link(code) { result is not none }

  (count, some(rest)) = code.cut('-') else return none
  var solution = List<Stencil>()
  for part in rest.split('-') {
    solution.push(try Stencil.covering(try decode_picture(part)))
  }

  if count.to_int() == solution.size and 1 <= solution.size <= most_stencils {
    solution
  } else {
    none
  }
}

// A friend gets the stencils that were sent, each over the same doors.
pub proof fn links_read_back(solution: [Stencil]) {
  require 1 <= solution.size <= most_stencils
  claim if encode(solution) returns code and decode(code) returns read {
    read is some(stencils) and stencils.size == solution.size and every index, stencil in solution {
      every door in 0..door_count { stencils[index].covers(door) == stencil.covers(door) }
    }
  }

  prove every stencil in solution {
    any door in 0..door_count { stencil.covers(door) }
  } by {
    prove stencil.squares()[0].door() is some(door) and stencil.covers(door)
  }
}
