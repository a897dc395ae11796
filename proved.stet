// What's proved of the package as a whole, in terms of what a caller can see.
import ./readmerge { Plan }
import ./src/layout

// The reads are in file order and don't overlap, and every byte that's wanted is in one of them.
pub proof fn reads_cover_every_range(plan: Plan) {
  claim every j in 0..plan.reads.size {
    every i in 0..j { plan.reads[i].end() <= plan.reads[j].offset }
  }

  claim every range in plan.ranges {
    every offset in range.offset..range.end() {
      any request in plan.reads { request.offset <= offset < request.end() }
    }
  }

  layout.reads_rise(plan.reads, 0, plan.ranges)
  prove every range in plan.ranges {
    every offset in range.offset..range.end() {
      any request in plan.reads { request.offset <= offset < request.end() }
    }
  } by {
    layout.some_read_has(offset, range, plan.reads, plan.ranges)
  }
}
