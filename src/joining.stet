// Joins a bus's still stretches that follow one another. A halt's line is held for as long as the
// waiting limit allows, so a longer halt takes several lines.
part proofs/joining

import ./events { ClosedTrip, Event, covers }
import ./links { Link }
import ./stretches { Stretch }

// The still stretches so far. They've waited since `first_point`, the first after their start.
type Halt { vehicle: Text, stretch: Stretch, first_point: Moment }

// It passes on one trip's stretches and breaks.
pub type Joiner {
  pub readonly is_enabled: Bool,
  halt: Halt? = none,
  pub readonly taken: ProofOnly<List<Event>> = proof_only([]),
  pub readonly passed: ProofOnly<List<Event>> = proof_only([]),
  pub readonly held: ProofOnly<List<Event>> = proof_only([]),  // the last of `taken`
}
  // Each event that was taken is in just one of those that were passed on, or else in the halt.
  claim @held.size <= @taken.size and @taken[@taken.size - @held.size..] == @held
  claim accounts_for(@passed, @taken[..@taken.size - @held.size])
  claim if @halt is some(halt) {
    is_joined(halt.vehicle, halt.stretch, @held) and halt.first_point <= end_of(@held[0])
  } else {
    @held.size == 0
  }

  // But for still stretches, no event is changed, lost or moved.
  claim @passed.filter(event => not is_still(event)) == @taken.filter(event => not is_still(event))

  // No second is gained or lost, goes to another street or changes its kind.
  claim every link: Link, kind: TimeKind {
    in_halt = if @halt is some(halt) { link_ms(halt.stretch, link, kind) } else { 0 }
    total_ms(@passed, link, kind) + in_halt == total_ms(@taken, link, kind)
  }

  // Without the option, each event is passed on at once, as it is.
  claim @is_enabled or (@halt is none and @passed == @taken)

pub fn Joiner.new(is_enabled: Bool) -> Joiner { Joiner { is_enabled } }

pub fn Joiner.is_holding(self) -> Bool { @halt is not none }

// No stretch that ended by `deadline` is being held.
pub spec fn Joiner.is_up_to(self, deadline: Moment) -> Bool {
  @held.size == 0 or end_of(@held[0]) > deadline
}

// Takes the trip's next stretch or break, whose first point after its start is `first_point`.
pub fn Joiner.add(
  edit self,
  wait: Duration,
  take event: Event,
  first_point: Moment,
  edit events: List<Event>,
) {
  proved require if event is :stretch(_, stretch) { first_point <= stretch.end }
  claim @taken == old @taken + [old event] and @is_enabled == old @is_enabled
  claim (old @passed).is_prefix_of(@passed)
  claim events == old events + @passed[(old @passed).size..]

  if @is_enabled and event is :stretch(vehicle, stretch) and stretch.is_still() {
    if edit @halt is some(halt) and halt.can_take(vehicle, stretch, wait) {
      halt.stretch.join(stretch)
    } else {
      @release(edit events)
      @halt = Halt { vehicle, stretch, first_point }
    }

    @held = proof_only(@held + [event])
    @taken = proof_only(@taken + [event])
  } else {
    @release(edit events)
    proof one_more_line(@passed, @taken, event, [event])
    @passed = proof_only(@passed + [event])
    @taken = proof_only(@taken + [event])
    events.push(event)
  }
}

// A live feed's halt is gone before a point that's past the limit comes, so a recording's is too.
fn Halt.can_take(self, vehicle: Str, next: Stretch, wait: Duration) -> Bool {
  vehicle == @vehicle and @stretch.can_join(next) and next.end - @first_point <= wait
}

// Passes on the halt if it has waited since `deadline` or before, by the bus's own clock.
pub fn Joiner.release_until(edit self, deadline: Moment, edit events: List<Event>) {
  claim @is_up_to(deadline)
  claim @taken == old @taken and @is_enabled == old @is_enabled
  claim (old @passed).is_prefix_of(@passed)
  claim events == old events + @passed[(old @passed).size..]

  if @halt is some(halt) and halt.first_point <= deadline { @release(edit events) }
}

fn Joiner.release(edit self, edit events: List<Event>) {
  claim @halt is none and @taken == old @taken and @is_enabled == old @is_enabled
  claim (old @passed).is_prefix_of(@passed)
  claim events == old events + @passed[(old @passed).size..]

  Halt { vehicle, stretch, .. } = @halt.take() else return
  line: Event = :stretch(vehicle, stretch)
  @passed = proof_only(@passed + [line])
  @held = proof_only([])
  events.push(line)
}
