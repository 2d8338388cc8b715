import ./helpers { line_a, line_b, line_c, line_f, sky }

test "a batch is written as its file line, and then a line for each packet" {
  packets = [sky.packet([0, 1, 2]), sky.packet([1, 2]), sky.packet([0, 1])]
  expect write(Batch { file: sky.declaration(), packets })
    == "{line_f}\n{line_a}\n{line_b}\n{line_c}\n"
}
