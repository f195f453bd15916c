test "the frame that stands for the Chain ends far past the largest region" {
  frame = Window.new().frame(0)
  expect Int(Window.new().locate_top(nobody, frame)) + frame.size > 2 * region.max_size
}
