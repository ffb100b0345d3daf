// Compares large heaps with the model. Each phase of a run aims at one of the collector's
// shortcuts, which a small heap seldom takes.
import random { Rng }
import survivors { Sampler, Settings }
import ./lockstep { Lockstep, census }

type Phase =
  // Fills nurseries with garbage, while old objects are pointed at a few young ones.
  | churn
  // Nearly all of a nursery survives, so the next ones aren't traced.
  | load
  // Old objects lead to newer ones, in numbers that overflow the tracer's stack.
  | grow_tree
  // Objects that are larger than a nursery, or than what's left of the heap.
  | allocate_huge
  // The gaps are left in place.
  | drop_a_few
  // The gaps are closed.
  | drop_most
  | rewire
  | collect

fn Lockstep.any_root(self, edit rng: Rng) -> Int { rng.below(@roots.size) }

fn Lockstep.link_from_any(edit self, target: Int, edit rng: Rng) {
  root = @any_root(edit rng)
  if @field_count(root) > 0 { @link(root, rng.below(@field_count(root)), target) }
}

// Returns the new object's root, or none if it didn't fit.
fn Lockstep.add(edit self, references: Int, data_words: Int) -> Int? {
  root = @roots.size
  @allocate(references, data_words)
  if @roots.size > root { root } else { none }
}

fn Lockstep.grow_tree(edit self, parent: Int, depth: Int, edit rng: Rng) {
  for field in 0..@field_count(parent) {
    child = @add(if depth == 0 { 0 } else { rng.below(6) }, 1) else return
    @link(parent, field, child)
    @grow_tree(child, depth - 1, edit rng)
    @release(child)
  }
}

fn Lockstep.play(edit self, phase: Phase, edit rng: Rng) {
  match phase {
    :churn => for _ in 0..1500 {
      object = @add(rng.below(7), rng.below(150)) else return
      if @field_count(object) > 0 { @link(object, 0, @any_root(edit rng)) }
      if rng.below(10) == 0 { @link_from_any(object, edit rng) }
      @release(object)
    }
    :load => for _ in 0..rng.below(900) {
      object = @add(rng.below(7), rng.below(40)) else return
      @link_from_any(object, edit rng)
    }
    :grow_tree => if @add(rng.below(200), 1) is some(top) { @grow_tree(top, 2, edit rng) }
    :allocate_huge => {
      _ = if rng.chance(0.5) { @add(rng.below(9000), 1) } else { @add(1, rng.below(70_000)) }
    }
    :drop_a_few => for _ in 0..@roots.size / 20 { @release(@any_root(edit rng)) }
    :drop_most => for _ in 0..@roots.size * 9 / 10 { @release(@any_root(edit rng)) }
    :rewire => for _ in 0..min(@roots.size, 300) {
      root = @any_root(edit rng)
      if @field_count(root) == 0 { continue }
      field = rng.below(@field_count(root))
      match rng.below(3) {
        0 => @follow(root, field)
        1 => @unlink(root, field)
        else => @link(root, field, @any_root(edit rng))
      }
    }
    :collect => @collect()
  }
}

fn expect_agreement(seed: u64, capacity: Size, phases: Int) {
  var rng = random.new(seed)
  var run =
    Lockstep.new(capacity, Sampler.new(1, Settings { mean_interval: 1, table_size: 60_000 }))
  for at in 1..=phases {
    run.play(Phase.all[rng.below(Phase.all.size)], edit rng)

    // Comparing the graphs uses roots, which could hide a slip in what the phases leave behind.
    if at % 4 != 0 { continue }
    run.expect_same_heaps()
    expect run.heap.sampler?.profile().cohorts == census(run.model)
  }
}

test "a large heap agrees with the model through any phases" (seed: u64) {
  set_time_limit(120s)
  expect_agreement(seed, (32 << 10) << Int(seed % 6), phases: 12)
}

test "a large heap agrees with the model through many phases" {
  set_time_limit(120s)
  expect_agreement(each(1, 2), each(200 << 10, 1 << 20, 4 << 20), phases: 60)
}
