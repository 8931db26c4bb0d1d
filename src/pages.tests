fn blocks(heights: [Size]) -> List<Block> {
  heights.map(height => Block([Mark { x: 1, y: 0, shape: :frame(5, height) }], height, height))
}

fn paged(heights: [Size]) -> List<List<Size>> {
  paginate(blocks(heights), 100, 10).map(page => page.map(block => block.height))
}

test "a page is filled exactly, with no gap after its last block" {
  expect paged([40, 50, 100]) == [[40, 50], [100]]
  expect paged([40, 51, 30]) == [[40], [51, 30]]
}

expect paged([]).is_empty()
expect paged([40, 101]) fails TooTall { line: 101 }
expect stack(blocks([40, 50]), 7, 20, 10).map(mark => (mark.x, mark.y)) == [(8, 20), (8, 70)]
