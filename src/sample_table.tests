type SmallTableSize = Int where 2 <= it <= 12

fn sample_of(address: Int, site: Int, weight: Count) -> Sample {
  Sample { address: u64(address), site: Site(u64(site)), weight }
}

test "a table stays within its size, and keeps all the weight" (
  capacity: SmallTableSize,
  weights: List<u16>,
  seed: u8,
) {
  var table = SampleTable.new(capacity), rng = random.new(seed), total = 0
  for at, extra in weights {
    table.add(sample_of(at, at % 3, 1 + Int(extra)), edit rng)
    total += 1 + Int(extra)

    expect table.slots.size == capacity and table.size <= capacity
    expect table.samples().sum(sample => Int(sample.weight)) == total
    expect table.samples().all(sample => u64(sample.site) == sample.address % 3)
    expect Set.of(table.samples().map(sample => sample.address)).size == table.size
  }
}

test "a heavy sample outlasts a flood of light ones, with its weight unchanged" {
  var table = SampleTable.new(16), rng = random.new(1)
  heavy = sample_of(0, 0, 1_000_000)
  table.add(heavy, edit rng)
  for at in 1..10_000 { table.add(sample_of(at, 1, 10), edit rng) }
  expect table.samples().has(heavy)
}

test "however often it's thinned, no sample gathers over four shares of the weight" {
  var table = SampleTable.new(64), rng = random.new(2)
  for at in 0..64_000 { table.add(sample_of(at, at % 5, 1), edit rng) }
  expect table.samples().all(sample => sample.weight <= 4 * 1000)
}

test "thinning keeps weight within a site where it can" {
  var table = SampleTable.new(64), rng = random.new(each(0..5))
  for at in 0..65 { table.add(sample_of(at, at % 2, 1 + at / 2), edit rng) }
  expect table.thinnings == 1
  odd = table.samples().filter(sample => sample.site == Site(1))
  expect odd.sum(sample => Int(sample.weight)) == 32 * 33 / 2
}

test "on average, each sample keeps its own weight through many thinnings" {
  runs = 40_000
  weights = [9, 1, 4, 20, 2, 2, 7, 1, 13, 5]
  capacity = each(2, 3, 8)
  var rng = random.new(3), sums = [0; 10]
  for _ in 0..runs {
    var table = SampleTable.new(capacity)
    for at, weight in weights { table.add(sample_of(at, at % 3, weight), edit rng) }
    for sample in table.samples() { sums[Int(sample.address)] += sample.weight }
  }

  // At worst a sample ends with all of the weight or none, which bounds its variance.
  for at, weight in weights {
    standard_error = (F64(weight * weights.sum()) / F64(runs)).sqrt()
    expect (F64(sums[at]) / F64(runs) - F64(weight)).abs() < 4.0 * standard_error
  }
}
