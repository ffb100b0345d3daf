// A plain heap to compare the real one with. Its objects never move and are never removed, and it
// uses nothing from the package.

pub data Object {
  site: Int,
  links: List<Int?>,
  words: List<u64>,
  age: Int = 0,
  is_dead: Bool = false,
}

pub fn Object.bytes(self) -> Int { 8 + 8 * @links.size + 8 * @words.size }

pub data Model {
  capacity: Int,
  objects: List<Object> = [],
  roots: List<Int> = [],
  collections: Int = 0,
  used_bytes: Int = 0,
  peak: Peak? = none,
}

// What the fullest collection left, or the earliest of those that tie.
pub data Peak { size: Int, objects: List<Object> }

// Adds an object and a root for it, or returns false if it doesn't fit.
pub fn Model.allocate(edit self, take object: Object) -> Bool {
  if @used_bytes + object.bytes() > @capacity { @collect() }
  if @used_bytes + object.bytes() > @capacity { return false }
  @used_bytes += object.bytes()
  @roots.push(@objects.size)
  @objects.push(object)
  true
}

pub fn Model.collect(edit self) {
  var reached = Set<Int>()
  for id in @roots { @visit(id, edit reached) }
  for id in 0..@objects.size {
    if reached.has(id) { @objects[id].age += 1 } else { @objects[id].is_dead = true }
  }

  @used_bytes = @objects.sum(object => if object.is_dead { 0 } else { object.bytes() })
  @collections += 1
  if @peak is some(peak) and peak.size >= @used_bytes { return }
  @peak = Peak { size: @used_bytes, objects: @objects.filter(object => not object.is_dead) }
}

fn Model.visit(self, id: Int, edit reached: Set<Int>) {
  if reached.has(id) { return }
  reached.add(id)
  for link in @objects[id].links {
    if link is some(target) { @visit(target, edit reached) }
  }
}
