import sim
import survivors { Heap, HeapFull, Shape, Site }
import tasks
import ./lockstep { Lockstep, Step, long_run }

const site = Site(1)

fn expect_agreement(take run: Lockstep, steps: [Step]) {
  for step in steps {
    run.take_step(step)
    run.expect_same_heaps()
  }
}

test "the heap agrees with the model" (steps: List<Step>) {
  expect_agreement(Lockstep.new(each(0, 100, 2048)), steps)
}

test "the heap agrees with the model over a long run" {
  expect_agreement(Lockstep.new(each(1500, 8192)), long_run(each(1, 2, 3)))
}

test "an object may fill the heap exactly, and one that can't fit is refused" {
  var heap = Heap.new(64)
  whole = heap.allocate(Shape { data_words: 7 }, site)
  expect heap.collections == 0
  expect heap.allocate(Shape {}, site) fails HeapFull { wanted_bytes: 8 }

  heap.release(whole)
  largest = Shape { references: u32.max_value(), data_words: u32.max_value() }
  expect heap.allocate(largest, site) fails HeapFull { .. }
  expect heap.allocate(Shape {}, site) succeeds
}

test "a capacity is rounded down, and a root that's dropped keeps its object" {
  var heap = Heap.new(71)
  _ = heap.allocate(Shape { data_words: 7 }, site)
  expect heap.allocate(Shape {}, site) fails HeapFull { wanted_bytes: 8 }
  expect heap.collections == 1 and heap.used_bytes() == 64
}

expect "{HeapFull { wanted_bytes: 8 }}" == "the heap has no room for 8 more bytes"

type FieldUse = link | unlink | follow | read_data

// The second object's fields lie just past the first one's.
fn use_field(field_use: FieldUse, field: Size) {
  var heap = Heap.new(1024)
  first = heap.allocate(Shape { references: 1, data_words: 1 }, site)
  second = heap.allocate(Shape { references: 1, data_words: 1 }, site)
  match field_use {
    :link => heap.link(first, field, second)
    :unlink => heap.unlink(first, field)
    :follow => _ = heap.follow(first, field)
    :read_data => _ = heap.data(first)[field]
  }
}

test "naming a field that an object doesn't have is a panic" {
  field_use = each(FieldUse.all)
  use_field(field_use, 0)
  sim.allow_panics(1)
  expect tasks.isolated(() => use_field(field_use, 1)) fails tasks.StopReport { .. }
}

type RootUse = release | link_from | link_to | unlink | follow | read_data

// The two heaps are alike, so each root's slot is in use in both.
fn use_root(root_use: RootUse, is_foreign: Bool) {
  var first = Heap.new(1024), second = Heap.new(1024)
  foreign = first.allocate(Shape { references: 1, data_words: 1 }, site)
  own = second.allocate(Shape { references: 1, data_words: 1 }, site)
  expect second.owns(own) and not second.owns(foreign)
  second.link(own, 0, own)
  root = if is_foreign { foreign } else { second.follow(own, 0) else panic("it was just linked") }
  match root_use {
    :release => second.release(root)
    :link_from => second.link(root, 0, own)
    :link_to => second.link(own, 0, root)
    :unlink => second.unlink(root, 0)
    :follow => _ = second.follow(root, 0)
    :read_data => _ = second.data(root)[0]
  }
}

test "a root is refused by any heap but its own" {
  root_use = each(RootUse.all)
  use_root(root_use, is_foreign: false)
  sim.allow_panics(1)
  expect tasks.isolated(() => use_root(root_use, is_foreign: true)) fails tasks.StopReport { .. }
}

test "a long chain is collected without running out of stack" {
  var heap = Heap.new(4 << 20)
  var head = heap.allocate(Shape { references: 1 }, site)
  for _ in 1..200_000 {
    next = heap.allocate(Shape { references: 1 }, site)
    heap.link(next, 0, head)
    heap.release(replace(edit head, next))
  }

  heap.collect()
  expect heap.used_bytes() == 200_000 * 16
}

// This runs out of time if each collection looks at every root that there has ever been.
test "collections are quick again once many roots have been released" {
  var heap = Heap.new(4 << 20)
  level = List.filled_by(200_000, _ => heap.allocate(Shape {}, site))
  kept = heap.allocate(Shape { data_words: 1 }, site)
  heap.data(kept)[0] = 7
  for root in take level { heap.release(root) }

  for _ in 0..100_000 { heap.collect() }
  expect heap.used_bytes() == 16 and heap.data(kept)[0] == 7
}

// Each node points at newer objects than itself, which the collector's sweep has already passed.
test "a tree is kept whole, whether it's deep or wide" {
  nodes = 3000
  children = each(1, 2, 1000)
  var heap = Heap.new(32 << 20)
  var roots = List.filled_by(nodes, at => {
    heap.allocate(Shape { references: u32((nodes - 1 - at * children).clamp(0, children)) }, site)
  })

  for at in 1..nodes {
    heap.link(roots[(at - 1) / children], (at - 1) % children, roots[at])
  }

  for root in take roots.split_off(1) { heap.release(root) }
  heap.collect()
  expect heap.used_bytes() == 8 * nodes + 8 * (nodes - 1)
}
