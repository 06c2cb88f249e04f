// A puzzle as part of an address: the number of stencils, and then each one's doors in hex.
import ./cutter { most_stencils }
import ./picture { Picture, door_count }
import ./stencil { Stencil }

const doors_per_digit = 4
const digit_count = door_count / doors_per_digit

spec fn is_set(code: [u8], door: Int) -> Bool {
  code.get(door / 4) is some(byte)
    and byte.to_digit(16) is some(digit)
    and ((digit >> (door % 4)) & 1) == 1
}

pub fn encode_picture(picture: Picture) -> Text {
  claim result.size == digit_count and every byte in result.bytes { byte.to_digit(16) is not none }
  claim every door in 0..door_count { is_set(result, door) == picture.has(door) }

  var code = ""
  for place in 0..digit_count {
    invariant code.size == place
    invariant every door in 0..place * doors_per_digit { is_set(code, door) == picture.has(door) }

    var digit = 0
    for bit in 0..doors_per_digit {
      if picture.has(place * doors_per_digit + bit) { digit |= 1 << bit }
    }

    prove 0 <= digit < 16
    prove every bit in 0..doors_per_digit {
      (((digit >> bit) & 1) == 1) == picture.has(place * doors_per_digit + bit)
    }

    code.add(digit.hex(1))
  }

  code
}

pub fn decode_picture(code: Str) -> Picture? {
  claim (result is not none)
    == (code.size == digit_count and every byte in code.bytes { byte.to_digit(16) is not none })
  claim if result is some(picture) {
    every door in 0..door_count { picture.has(door) == is_set(code, door) }
  }

  if code.size != digit_count { return none }
  var digits = List<Int>()
  for byte in code.bytes { digits.push(try byte.to_digit(16)) }

  Picture.of(door => ((digits[door / doors_per_digit] >> (door % doors_per_digit)) & 1) == 1)
}

pub fn encode(solution: [Stencil]) -> Text {
  "{solution.size}-" + solution.map(stencil => encode_picture(stencil.footprint())).join("-")
}

// The count stops a link that was cut short from passing for a smaller puzzle.
pub fn decode(code: Str) -> List<Stencil>? {
  claim if result is some(solution) { 1 <= solution.size <= most_stencils }

  (count, some(rest)) = code.cut('-') else return none
  var solution = List<Stencil>()
  for part in rest.split('-') {
    solution.push(try Stencil.covering(try decode_picture(part)))
  }

  if count.to_int() == solution.size and 1 <= solution.size <= most_stencils {
    solution
  } else {
    none
  }
}
