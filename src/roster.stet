// Some of a plan's ranges, in which those that want any stretch of the file are quick to find. A
// list of them for each part of a read would take quadratic memory where many ranges overlap.
import ./catalog { Catalog }
import ./peaks { Peaks }
import ./plan { Plan }
import ./ranges { Range, is_by_offset, is_file_order }

// Only proofs see the last three fields.
pub type Roster {
  ends: Peaks,  // For each range in the file order, this has its end, or 0 if it isn't listed.
  pub readonly is_listed: ProofOnly<List<Bool>>,
  ranges: ProofOnly<List<Range>>,
  order: ProofOnly<List<Size>>,
}
  claim @ranges.size <= Size.max_items() and is_file_order(@order, @ranges)
  claim @is_listed.size == @ranges.size and @ends.heights.size == @order.size
  claim every place, index in @order {
    @ends.heights[place] == if @is_listed[index] { @ranges[index].end() } else { 0 }
  }

pub spec fn Roster.is_for(self, plan: Plan) -> Bool {
  @ranges == plan.ranges and @order == plan.order
}

// `indexes` has just the listed ranges that want bytes at `start..end`, by offset.
pub spec fn are_listed(
  indexes: [Size],
  start: Int,
  end: Int,
  ranges: [Range],
  is_listed: [Bool],
) -> Bool {
  is_by_offset(indexes, ranges)
    and (every index in indexes {
      is_listed.get(index) == true and ranges[index].overlaps(start, end)
    })
    and every index, range in ranges {
      is_listed.get(index) != true or not range.overlaps(start, end) or indexes.has(index)
    }
}

// Lists all of the ranges, or none.
pub fn Roster.new(plan: Plan, is_listed: Bool) -> Roster {
  claim result.is_for(plan) and every flag in result.is_listed { flag == is_listed }

  Roster {
    ends: Peaks(plan.order.map(index => if is_listed { plan.ranges[index].end() } else { 0 })),
    is_listed: proof_only(plan.ranges.map(_ => is_listed)),
    ranges: proof_only(plan.ranges),
    order: proof_only(plan.order),
  }
}

pub fn Roster.set(edit self, range_index: Size, is_listed: Bool, catalog: Catalog) {
  proved require @is_for(catalog.plan)
  require catalog.plan.ranges.get(range_index) is some(range) and range.size > 0
  claim @is_for(catalog.plan)
    and @is_listed == (old @is_listed).with_item_at(range_index, is_listed)

  @ends.set(
    catalog.places[range_index],
    if is_listed { catalog.plan.ranges[range_index].end() } else { 0 },
  )
  @is_listed = proof_only(@is_listed.with_item_at(range_index, is_listed))
}

// The indexes of the listed ranges that want bytes at `start..end`, in order of their offsets.
pub fn Roster.wanting(self, start: Size, end: Int, plan: Plan) -> List<Size> {
  proved require @is_for(plan) and start < end
  claim are_listed(result, start, end, plan.ranges, @is_listed)

  var found = List<Size>(), next = 0
  loop {
    decreases plan.order.size - next
    invariant 0 <= next <= plan.order.size and is_by_offset(found, plan.ranges)
    invariant every index in found {
      @is_listed[index]
        and plan.ranges[index].overlaps(start, end)
        and any k in 0..next { plan.order[k] == index }
    }

    invariant every k in 0..next { @ends.heights[k] <= start or found.has(plan.order[k]) }

    place = @ends.first_above(start, next)
    index = plan.order.get(place) else return found
    if plan.ranges[index].offset >= end { return found }
    found.push(index)
    next = place + 1
  }
}

// The first byte from `start` on that a listed range wants.
pub fn Roster.next_wanted(self, start: Size, plan: Plan) -> Size? {
  proved require @is_for(plan)
  claim every index, range in plan.ranges {
    not @is_listed[index] or not range.overlaps(start, result else range.end())
  }

  claim if result is some(offset) {
    start <= offset and any index, range in plan.ranges {
      @is_listed[index] and range.offset <= offset < range.end()
    }
  }

  index = try plan.order.get(@ends.first_above(start))
  max(start, plan.ranges[index].offset)
}

// Where each stretch of a range's bytes starts and ends that no listed range wants. Just after that
// range is taken off, each pass but the last steps over one that now reaches further than all
// before it. So if none is put back, that comes about once for each.
pub fn Roster.unwanted_within(self, range_index: Size, catalog: Catalog) -> List<(Size, Size)> {
  plan = catalog.plan
  range = plan.ranges[range_index]
  var unwanted = List<(Size, Size)>(), place = catalog.places[range_index]
  var start = max(range.offset, @ends.highest(0, place))
  while start < range.end() {
    decreases range.end() - start

    place = @ends.first_above(start, place)
    end = min(
      plan.order.get(place).map(index => plan.ranges[index].offset) else range.end(),
      range.end(),
    )
    if start < end { unwanted.push((start, end)) }
    start = @ends.heights.get(place) else break
  }

  unwanted
}

// Whether a listed range wants any of the bytes at `start..end`.
pub fn Roster.wants(self, start: Size, end: Int, plan: Plan) -> Bool {
  proved require @is_for(plan)
  claim result
    == any index, range in plan.ranges { @is_listed[index] and range.overlaps(start, end) }

  @next_wanted(start, plan) is some(offset) and offset < end
}
