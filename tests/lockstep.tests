// Takes the same steps in a real heap and in the model.
import random
import survivors { Cohort, Heap, Root, Sampler, Shape, Site, Tally }
import ./model { Model, Object }

// Roots and fields are picked by a number modulo how many there are.
pub data Step { action: Action, root: u8, field: u8 }

pub type Action =
  | allocate(References, DataWords)
  | link_to(u8)
  | unlink
  | follow
  | release
  | collect

pub type References = Int where 0 <= it <= 3
pub type DataWords = Int where 0 <= it <= 140

pub data Lockstep { heap: Heap, model: Model, roots: List<Root> = [] }

pub fn Lockstep.new(capacity: Size, take sampler: Sampler? = none) -> Lockstep {
  Lockstep { heap: Heap.new(capacity, sampler), model: Model { capacity } }
}

pub fn Lockstep.take_step(edit self, step: Step) {
  match step.action {
    :allocate(references, data_words) => @allocate(references, data_words)
    :link_to(pick) => {
      (root, field) = @picked_field(step) else return
      @link(root, field, Int(pick) % @roots.size)
    }
    :unlink => if @picked_field(step) is some((root, field)) { @unlink(root, field) }
    :follow => if @picked_field(step) is some((root, field)) { @follow(root, field) }
    :release => if not @roots.is_empty() { @release(Int(step.root) % @roots.size) }
    :collect => @collect()
  }
}

// In these methods, a root is named by its position in the list.
pub fn Lockstep.field_count(self, root: Int) -> Int {
  @model.objects[@model.roots[root]].links.size
}

pub fn Lockstep.link(edit self, root: Int, field: Int, target: Int) {
  @heap.link(@roots[root], field, @roots[target])
  @model.objects[@model.roots[root]].links[field] = @model.roots[target]
}

pub fn Lockstep.unlink(edit self, root: Int, field: Int) {
  @heap.unlink(@roots[root], field)
  @model.objects[@model.roots[root]].links[field] = none
}

pub fn Lockstep.follow(edit self, root: Int, field: Int) {
  if take @heap.follow(@roots[root], field) is some(found) { @roots.push(found) }
  if @model.objects[@model.roots[root]].links[field] is some(id) { @model.roots.push(id) }
}

pub fn Lockstep.release(edit self, root: Int) {
  @heap.release(@roots.remove(root))
  _ = @model.roots.remove(root)
}

pub fn Lockstep.collect(edit self) {
  @heap.collect()
  @model.collect()
}

fn Lockstep.picked_field(self, step: Step) -> (Int, Int)? {
  if @roots.is_empty() { return none }
  root = Int(step.root) % @roots.size
  fields = @field_count(root)
  if fields == 0 { none } else { (root, Int(step.field) % fields) }
}

pub fn Lockstep.allocate(edit self, references: Int, data_words: Int) {
  // No two objects get the same data.
  words = List.filled_by(data_words, at => u64(@model.objects.size * 1000 + at))
  site = @model.objects.size % 3
  fits = @model.allocate(Object { site, links: List<Int?>.filled(references, none), words })
  shape = Shape { references: u32(references), data_words: u32(data_words) }
  root = @heap.allocate(shape, Site(u64(site))) catch _ {
    expect not fits
    return
  }

  expect fits and @heap.data(root).all(word => word == 0)
  @heap.data(root).copy_from(words)
  @roots.push(root)
}

pub fn Lockstep.expect_same_heaps(edit self) {
  expect @heap.collections == @model.collections
  expect @heap.used_bytes() == @model.used_bytes
  expect @roots.size == @model.roots.size
  if @heap.sampler?.profile().peaks is some(peaks) {
    expect peaks.sessions == min(@model.collections, 1)
      and peaks.size_sum == (@model.peak?.size else 0)
  }

  var seen = Set<Int>()
  for at, root in @roots {
    expect_same_graph(edit @heap, root, @model, @model.roots[at], edit seen)
  }
}

fn expect_same_graph(edit heap: Heap, root: Root, model: Model, id: Int, edit seen: Set<Int>) {
  expect heap.data(root) == model.objects[id].words
  if seen.has(id) { return }
  seen.add(id)
  for field, link in model.objects[id].links {
    followed = heap.follow(root, field)
    expect (followed is none) == (link is none)
    target = link else continue
    child = take followed else continue
    expect_same_graph(edit heap, child, model, target, edit seen)
    heap.release(child)
  }
}

// Generated lists of steps are short. This one is long enough for objects to grow old, and for the
// heap to fill many times.
pub fn long_run(seed: u8) -> List<Step> {
  var rng = random.new(seed)
  List.filled_by(1200, _ => {
    action: Action = match rng.below(20) {
      0 => :allocate(rng.below(4), rng.below(141))
      1..=6 => :allocate(rng.below(4), rng.below(4))
      7..=10 => :link_to(u8(rng.below(256)))
      11 => :unlink
      12 => :follow
      13 => :collect
      else => :release
    }

    Step { action, root: u8(rng.below(256)), field: u8(rng.below(256)) }
  })
}

fn cohort_of(object: Object) -> Cohort {
  age_band = [1, 2, 4, 8, 16, 32, 64].count(first_age => object.age >= first_age)
  Cohort { site: Site(u64(object.site)), age_band }
}

// Counts every object that the model has ever had, and those that it had at its peak.
pub fn census(model: Model) -> Map<Cohort, Tally> {
  var cohorts = Map<Cohort, Tally>()
  for object in model.objects {
    edit tally = cohorts.get_or_insert(cohort_of(object), Tally {})
    if object.is_dead {
      tally.dead_bytes += object.bytes()
      tally.dead_samples += 1
    } else {
      tally.live_bytes += object.bytes()
      tally.live_samples += 1
    }
  }

  peak = model.peak else return cohorts
  for object in peak.objects {
    edit tally = cohorts.get_or_insert(cohort_of(object), Tally {})
    tally.peak_bytes += object.bytes()
    tally.peak_samples += 1
  }

  cohorts
}
