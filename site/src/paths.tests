import ./picture { Picture }

expect fill([Square { column: 2, row: 1 }]) == "M200 100h100v100h-100z"

expect outline([Square { column: 1, row: 0 }], 10)
  == "M110 10L190 10M190 10L190 90M190 90L110 90M110 90L110 10"

test "an outline skips shared sides, and meets itself at an inner corner" {
  path = outline(Picture.drawn(["#.", "##"]).squares(), 10)
  expect path.bytes.count(byte => byte == 'M') == 8
  expect path.contains("M90 10L90 110") and path.contains("M90 110L190 110")
}
