// Keeps track of which ranges are doomed, and so of which reads are still wanted. A canceled range
// counts as doomed here.
import ./catalog { Catalog }
import ./layout { Read }
import ./plan { Plan }
import ./ranges { Range }
import ./roster { Roster }

pub type Demand { pub readonly is_doomed: List<Bool>, pub readonly hopeful: Roster }
  claim @is_doomed.size == @hopeful.is_listed.size
  claim every index, flag in @is_doomed { @hopeful.is_listed[index] == not flag }

pub spec fn Demand.is_for(self, plan: Plan) -> Bool { @hopeful.is_for(plan) }

pub spec fn only_doomed_want(request: Read, ranges: [Range], is_doomed: [Bool]) -> Bool {
  every index, range in ranges {
    not range.overlaps(request.offset, request.end()) or is_doomed.get(index) == true
  }
}

pub fn Demand.new(plan: Plan) -> Demand {
  claim result.is_for(plan) and not result.is_doomed.has(true)

  Demand { is_doomed: List.filled(plan.ranges.size, false), hopeful: Roster(plan, is_listed: true) }
}

// Whether a range that isn't doomed wants any of a read's bytes.
pub fn Demand.is_wanted(self, read_index: Size, catalog: Catalog) -> Bool {
  proved require @is_for(catalog.plan) and read_index < catalog.reads.size
  claim result == not only_doomed_want(catalog.reads[read_index], catalog.plan.ranges, @is_doomed)

  request = catalog.reads[read_index]
  @hopeful.wants(request.offset, request.end(), catalog.plan)
}

pub fn Demand.doom(edit self, range_index: Size, catalog: Catalog) {
  proved require @is_for(catalog.plan)
  claim @is_for(catalog.plan) and @is_doomed == (old @is_doomed).with_item_at(range_index, true)

  @is_doomed[range_index] = true
  @hopeful.set(range_index, false, catalog)
}
