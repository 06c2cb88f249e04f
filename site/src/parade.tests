import ./samples { stencil_of }

test "doors flip from left to right, on top of what earlier students left" {
  line = [stencil_of(["###"]), stencil_of([".###"])]
  expect doors_at(:running(0, -1), line).is_blank()
  expect doors_at(:running(0, 130), line) == Picture.drawn(["##"])
  expect doors_at(:running(1, 130), line) == Picture.drawn(["#.#"])
  expect doors_at(:over, line) == Picture.drawn(["#..#"])
}

test "the students run one at a time, after a pause" {
  stages = [0, 900, 1500, 3179, 3180, 4860].map(ms => stage_at(ms, 2))
  expect stages
    == [:admiring, :hush, :running(0, -240), :running(0, 1439), :running(1, -240), :over]
}
