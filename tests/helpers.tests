// What several files of tests share.

import codec
import survivors { Heap, Root, Sampler, Shape, Site }

// An upload from before there were peaks. Site 7 has 100 live bytes, and site 9 has 300 dead ones.
pub fn old_upload() -> List<u8> {
  codec.from_hex("82c960af9901a206e11e9f40666bde96dfd9bbf70100000107186400192c0101000900")
    else panic("it's hex")
}

// The bytes include the object's header.
pub fn allocate(edit heap: Heap, site: u64, bytes: Int) -> Root {
  heap.allocate(Shape { data_words: u32(bytes / 8 - 1) }, Site(site))
}

pub fn sampler_of(heap: Heap) -> read Sampler {
  heap.sampler else panic("the test gave it a sampler")
}
