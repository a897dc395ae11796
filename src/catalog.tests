import random
import ../tests/jobs { random_job }

fn wants(range: Range, offset: Int) -> Bool { range.offset <= offset < range.end() }

// Goes through a read a byte at a time, and returns where each part starts and ends.
fn plain_parts(request: Read, ranges: [Range]) -> List<(Int, Int)> {
  var parts = List<(Int, Int)>(), start: Int = request.offset
  for end in request.offset + 1..request.end() {
    if ranges.any(range => wants(range, end - 1) != wants(range, end)) {
      parts.push((start, end))
      start = end
    }
  }

  if start > request.offset { parts.push((start, request.end())) }
  parts.filter(((offset, _)) => ranges.any(range => wants(range, offset)))
}

test "a read's parts lie between the ends of ranges, and leave out the gaps" (seed: u32) {
  var rng = random.new(seed)
  for _ in 0..10 {
    plan = random_job(edit rng).plan()
    catalog = Catalog(plan)
    expect catalog.reads[..plan.reads.size] == plan.reads
    expect catalog.reads[plan.reads.size..].map(request => (Int(request.offset), request.end()))
      == plan.reads.flat_map(request => plain_parts(request, plan.ranges))
  }
}

test "a part has one entry, which goes where a range wants it" (seed: u32) {
  var rng = random.new(seed)
  plan = random_job(edit rng).plan()
  catalog = Catalog(plan)
  for read_index in plan.reads.size..catalog.reads.size {
    Read { offset, size, segment_count, .. } = catalog.reads[read_index]
    expect segment_count == 1
    expect plan.ranges.filter(range => wants(range, offset)).any(range => {
      at = range.at + offset - range.offset
      catalog.scatter_list(read_index)
        == [Segment { offset, size, target: :buffer(range.buffer, at) }]
    })
  }
}
