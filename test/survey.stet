// Runs an interpreter's jobs at full size, and on real threads, which a Stet test doesn't get. It
// checks every byte, and compares digests of the plans and reports with the untuned package's.
import random
import readmerge { Plan, Range, Read, Store }
import ../bench/survey_jobs as jobs
import ../tests/fake_file { contents, file_bytes }

// No range is this long, so a longer segment is a gap, and isn't worth the time to fill.
const longest_filled = 1000

type WindowStore {}

WindowStore is Store {
  fn begin_read(edit self, _request: Read) fails nothing {}

  fn fill(edit self, offset: Size, edit into: [u8]) -> Int fails nothing {
    if into.size <= longest_filled { contents(offset, edit into) }
    into.size
  }
}

type Digest { value: u64 = 0 }

fn Digest.add(edit self, numbers: [Size]) {
  for number in numbers { @value = @value *% 1_000_003 +% u64(number) }
}

fn Digest.add_plan(edit self, plan: Plan) {
  @add([plan.cost, plan.separate_cost, plan.scratch_size])
  for index, request in plan.reads {
    @add([request.offset, request.size, request.first_segment, request.segment_count])
    @add(plan.ranges_served_by(index))
    for segment in plan.scatter_list(index) {
      @add([segment.offset, segment.size])
      if segment.target is :buffer(buffer, at) { @add([buffer, at]) }
    }
  }
}

fn check_job(title: Str, ranges: [Range], expected: u64) {
  var digest = Digest {}
  for profile in [jobs.file_server, jobs.local_disk] {
    plan = Plan(copy ranges, profile)
    digest.add_plan(plan)

    var store = WindowStore {}, buffers = List<List<u8>>()
    jobs.make_room(ranges, edit buffers)
    store.fetch(plan, edit buffers, (index, bytes) => {
      digest.add([index, bytes.size])
      if bytes != file_bytes(ranges[index]) { panic("{title}: range {index} is wrong") }
    })
  }

  if digest.value != expected { panic("{title}: the digest is {digest.value}") }
}

fn main() {
  var rng = random.new(1)
  check_job("line", jobs.line(edit rng, 5000), 0xab5c_f10f_4061_fb80)
  check_job("wide line", jobs.wide_line(edit rng, 5000), 0x1091_94a1_241f_1bb5)
  check_job("horizon", jobs.horizon(edit rng, 1000, :in_file_order), 0xc685_1455_08b3_958a)
  check_job("horizon across", jobs.horizon(edit rng, 1000, :across_file), 0x15cb_371f_81cc_6a0c)
}
