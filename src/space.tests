const node = Shape { references: 1, data_words: 1 }

test "survivors slide over the garbage, and keep their links and data" {
  var space = Space.new(12)
  [garbage, first, more_garbage, second] =
    List.filled_by(4, _ => space.allocate(node)) else panic("four")
  space.objects.references(first)[0] = second
  space.objects.references(second)[0] = first
  space.objects.references(garbage)[0] = more_garbage
  space.objects.references(more_garbage)[0] = garbage
  space.objects.data(second)[0] = 42
  expect not space.has_room(Shape {})

  var roots = [null, first]
  space.collect(edit roots)
  expect roots == [null, 1] and space.used == 6
  expect space.objects.references(1)[0] == 2
    and space.objects.references(2)[0] == 1
    and space.objects.data(2)[0] == 42
  expect space.forward(first) == 1 and space.forward(second) == 2
  expect space.forward(garbage) is none and space.forward(more_garbage) is none
}

test "data that looks like a pointer keeps nothing alive, and isn't rewritten" {
  var space = Space.new(9)
  _ = space.allocate(node)
  garbage = space.allocate(node)
  var roots = [space.allocate(node)]
  space.objects.data(roots[0])[0] = u64(garbage)
  space.collect(edit roots)
  expect space.used == 3 and space.objects.data(roots[0])[0] == u64(garbage)
}

test "a new object shows nothing of the one whose memory it reuses" {
  var space = Space.new(3), roots = [null]
  space.objects.data(space.allocate(Shape { data_words: 2 })).fill(7)
  space.collect(edit roots)
  object = space.allocate(node)
  expect space.objects.references(object)[0] == null and space.objects.data(object)[0] == 0
}
