fn grid_of(length: Seconds, rate: FrameRate, hold: Hold, lead: Lead = 0) -> Grid {
  Grid.covering(length, rate, hold, lead) else panic("a test's dialogue is short")
}

fn edges(grid: Grid, times: [Seconds]) -> List<Int> {
  times.map(time => Int(grid.nearest_edge(grid.ticks(time))))
}

test "the frames cover the dialogue, on ones and on twos alike" {
  hold = each(Hold.all)
  expect grid_of(1, 24, hold).frames == 24
  expect grid_of(1.001, 24, hold).frames == 25
  expect grid_of(0.000001, 24, hold).frames == 1
  expect grid_of(0.28, 25, hold).frames == 7  // In floats, this product is a little over 7.
  expect grid_of(3600, 23.976, hold).frames == 86_314
}

test "too many frames to count are refused" {
  expect Grid.covering(9_000_000_000_000, 9_000_000_000_000, :ones) is none
}

test "a time rounds to the nearest change of drawing" {
  times: List<Seconds> = [0, 0.05, 0.051, 0.1, 0.101, 0.45, 0.451, 0.5]
  expect edges(grid_of(0.5, 10, :ones), times) == [0, 0, 1, 1, 1, 4, 5, 5]

  // The third drawing has only the fifth frame.
  expect edges(grid_of(0.5, 10, :twos), times) == [0, 0, 0, 0, 1, 2, 3, 3]
}

test "a lead brings each time forward, and leaves the frames where they are" {
  times: List<Seconds> = [0, 0.1, 0.15, 0.151, 0.2, 0.201, 0.401, 0.5]
  expect edges(grid_of(0.5, 10, :ones, 1), times) == [0, 0, 0, 1, 1, 1, 3, 4]
  expect edges(grid_of(0.5, 10, :twos, 1), times) == [0, 0, 0, 0, 0, 1, 2, 2]
  expect grid_of(0.5, 10, :twos, each(1, 5, 100)).frames == 5
}

test "a frame knows when it starts" { expect grid_of(2, 24, :twos).start_time(25) == 1.041666 }
