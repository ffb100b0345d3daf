type SmallTableSize = Int where 2 <= it <= 12

fn sample_of(address: Int, site: Int, weight: Count) -> Sample {
  Sample { address: u64(address), site: Site(u64(site)), weight }
}

test "a table stays within its size, and keeps all the weight" (
  capacity: SmallTableSize,
  weights: List<u16>,
  seed: u8,
) {
  var table = SampleTable.new(capacity, each(none, Site(0))), rng = random.new(seed), total = 0
  for at, extra in weights {
    table.add(sample_of(at, at % 3, 1 + Int(extra)), edit rng)
    total += 1 + Int(extra)

    expect table.slots.size == capacity and table.size <= capacity
    expect table.samples().sum(sample => Int(sample.weight)) == total
    expect table.samples().all(sample => u64(sample.site) == sample.address % 3)
    expect Set.of(table.samples().map(sample => sample.address)).size == table.size
  }
}

test "a heavy sample outlasts a flood of light ones, with its weight unchanged" {
  var table = SampleTable.new(16), rng = random.new(1)
  heavy = sample_of(0, 0, 1_000_000)
  table.add(heavy, edit rng)
  for at in 1..10_000 { table.add(sample_of(at, 1, 10), edit rng) }
  expect table.samples().has(heavy)
}

test "however often it's thinned, no sample gathers over four shares of the weight" {
  var table = SampleTable.new(64), rng = random.new(2)
  for at in 0..64_000 { table.add(sample_of(at, at % 5, 1), edit rng) }
  expect table.samples().all(sample => sample.weight <= 4 * 1000)
}

test "thinning keeps weight within a site where it can" {
  var table = SampleTable.new(64), rng = random.new(each(0..5))
  for at in 0..65 { table.add(sample_of(at, at % 2, 1 + at / 2), edit rng) }
  expect table.thinnings == 1
  odd = table.samples().filter(sample => sample.site == Site(1))
  expect odd.sum(sample => Int(sample.weight)) == 32 * 33 / 2
}

test "on average, each sample keeps its own weight through many thinnings" {
  runs = 40_000
  weights = [9, 1, 4, 20, 2, 2, 7, 1, 13, 5]
  capacity = each(2, 3, 8)

  // Site 0 has four samples, which only the largest table can pass over.
  watched_site: Site? = each(none, Site(0))
  var rng = random.new(3), sums = [0; 10]
  for _ in 0..runs {
    var table = SampleTable.new(capacity, watched_site)
    for at, weight in weights { table.add(sample_of(at, at % 3, weight), edit rng) }
    for sample in table.samples() { sums[Int(sample.address)] += sample.weight }
  }

  // At worst a sample ends with all of the weight or none, which bounds its variance.
  for at, weight in weights {
    standard_error = (F64(weight * weights.sum()) / F64(runs)).sqrt()
    expect (F64(sums[at]) / F64(runs) - F64(weight)).abs() < 4.0 * standard_error
  }
}

fn watched_in(table: SampleTable) -> List<Sample> {
  table.samples().filter(sample => sample.site == table.watched_site)
}

// These keep from one slot to six.
type MediumTableSize = Int where 2 <= it <= 50

// A step adds a sample from site 0 or 1, or is a collection in which a third of them die.
type Step = add(Bool, u8) | sweep

test "thinning passes over the watched site, unless it would take the others' kept slots" (
  capacity: MediumTableSize,
  steps: List<Step>,
  seed: u8,
) {
  var table = SampleTable.new(capacity, Site(0)), rng = random.new(seed)
  var deaths = Profile.of_sessions(1)
  unkept = if capacity < 16 { capacity - 1 } else { capacity - capacity / 8 }

  // A larger table needs a run of samples to fill it.
  runs =
    steps.flat_map(step => List.filled(if step is :sweep { 1 } else { 1 + capacity / 13 }, step))
  for at, step in runs + runs + runs {
    :add(is_watched, extra) = step else {
      table.sweep(edit deaths, address => if (Int(address) + at) % 3 == 0 { none } else { address })
      continue
    }

    before = table
    sample = sample_of(at, Int(not is_watched), 1 + Int(extra))
    var wanted = watched_in(table)
    if is_watched { wanted.push(sample) }
    table.add(sample, edit rng)

    is_crowded = before.size == capacity and wanted.size > unkept
    expect table.watched_thinnings == before.watched_thinnings + Int(is_crowded)
    expect is_crowded or watched_in(table) == wanted
    expect not is_watched or table.samples().has(sample)
    if is_crowded and capacity > 2 {
      expect before.samples()
        .all(earlier => earlier.site == Site(0) or table.samples().has(earlier))
    }

    if capacity > 2 {
      expect watched_in(table).sum(kept => Int(kept.weight)) == wanted.sum(kept => Int(kept.weight))
    }
  }
}

// Each burst is of samples from site 0, or from other sites.
test "other sites lose no sample while they hold less than an eighth of the table" (
  capacity: MediumTableSize,
  bursts: List<(Bool, u8)>,
  seed: u8,
) {
  var table = SampleTable.new(capacity, Site(0)), rng = random.new(seed), address = 0
  for (is_watched, length) in bursts {
    for _ in 0..length % 64 {
      others = table.samples().filter(sample => sample.site != Site(0))
      address += 1
      site = if is_watched { 0 } else { 1 + rng.below(3) }
      table.add(sample_of(address, site, 1 + rng.below(100)), edit rng)
      if others.size < capacity / 8 { expect others.all(other => table.samples().has(other)) }
    }
  }
}
