// Why thinning spares the samples that it should, and a sweep records each death.

part of sample_table

proof fn front_is_watched(table: SampleTable) {
  require table.is_gathered()
  claim table.watched() == table.slots[..table.gathered]

  (front, back) = (table.slots[..table.gathered], table.slots[table.gathered..table.size])
  prove table.samples() == front + back
}

proof fn others_outlast_thinning(after: SampleTable, gathered: SampleTable, before: SampleTable) {
  require is_permutation(gathered.samples(), before.samples()), before.size == before.slots.size
  require gathered.size == before.size, gathered.slots.size == before.size
  require gathered.gathered == before.watched().size, gathered.watched_site == before.watched_site
  require after.samples().ends_with(gathered.slots[max(gathered.gathered, 2)..])
  claim after.spares_others(before)

  if before.size - before.watched().size < kept_slots(before.slots.size) {
    back = gathered.slots[gathered.gathered..]
    prove after.samples() == after.samples()[..after.size - back.size] + back
    prove every other: Sample {
      other.site == before.watched_site
        or after.samples().count(each => each == other)
          >= before.samples().count(each => each == other)
    } by {
      if other.site != before.watched_site {
        prove before.samples().count(each => each == other)
          == gathered.samples().count(each => each == other)
      }
    }
  }
}

proof fn one_more_death(
  after: Profile,
  before: Profile,
  first: Profile,
  dead: [Sample],
  sample: Sample,
) {
  require adds_deaths(before, first, dead)
  require every cohort: Cohort {
    (now, then) = (after.tally(cohort), before.tally(cohort))
    if sample.is_in(cohort) {
      now.live_bytes == then.live_bytes
        and now.dead_bytes == then.dead_bytes + sample.weight
        and now.dead_samples == then.dead_samples + 1
    } else {
      now == then
    }
  }

  claim adds_deaths(after, first, dead + [sample])
}
