const node = Shape { references: 1, data_words: 1 }

test "a shape reads back from its header" (shape: Shape) {
  expect Shape.from_header(shape.header()) == shape
}

test "survivors slide over the garbage, and keep their links and data" {
  var space = Space.new(12)
  [garbage, first, more_garbage, second] =
    List.filled_by(4, _ => space.allocate(node)) else panic("four")
  space.references(first)[0] = second
  space.references(second)[0] = first
  space.references(garbage)[0] = more_garbage
  space.references(more_garbage)[0] = garbage
  space.data(second)[0] = 42
  expect not space.has_room(Shape {})

  var roots = [null, first]
  space.collect(edit roots)
  expect roots == [null, 0] and space.top == 6
  expect space.references(0)[0] == 3 and space.references(3)[0] == 0 and space.data(3)[0] == 42
  expect space.forward(first) == 0 and space.forward(second) == 3
  expect space.forward(garbage) is none and space.forward(more_garbage) is none
}

test "data that looks like a pointer keeps nothing alive, and isn't rewritten" {
  var space = Space.new(9)
  _ = space.allocate(node)
  garbage = space.allocate(node)
  var roots = [space.allocate(node)]
  space.data(roots[0])[0] = garbage
  space.collect(edit roots)
  expect space.top == 3 and space.data(roots[0])[0] == garbage
}

test "a new object shows nothing of the one whose memory it reuses" {
  var space = Space.new(3), roots = [null]
  space.data(space.allocate(Shape { data_words: 2 })).fill(7)
  space.collect(edit roots)
  object = space.allocate(node)
  expect space.references(object)[0] == null and space.data(object)[0] == 0
}
