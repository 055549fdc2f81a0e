// Joins a bus's still stretches that follow one another. A halt's line is held for as long as the
// waiting limit allows, so a longer halt takes several lines.
import ./events { Event }
import ./setup { Setup }
import ./stretches { Stretch }

// The still stretches so far. They've waited since `first_point`, the first after their start.
type Halt { vehicle: Text, stretch: Stretch, first_point: Moment }

// It passes on one trip's stretches and breaks.
pub type Joiner { halt: Halt? = none }

pub fn Joiner.new() -> Joiner { Joiner {} }

pub fn Joiner.is_holding(self) -> Bool { @halt is not none }

// Takes the trip's next stretch or break, whose first point after its start is `first_point`.
pub fn Joiner.add(
  edit self,
  setup: Setup,
  take event: Event,
  first_point: Moment,
  edit events: List<Event>,
) {
  if setup.join_halts and event is :stretch(vehicle, stretch) and stretch.is_still() {
    if edit @halt is some(halt) and halt.can_take(stretch, setup.wait) {
      halt.stretch.join(stretch)
    } else {
      @release(edit events)
      @halt = Halt { vehicle, stretch, first_point }
    }
  } else {
    @release(edit events)
    events.push(event)
  }
}

// A live feed's halt is gone before a point that's past the limit comes, so a recording's is too.
fn Halt.can_take(self, next: Stretch, wait: Duration) -> Bool {
  @stretch.can_join(next) and next.end - @first_point <= wait
}

// Passes on the halt if it has waited since `deadline` or before, by the bus's own clock.
pub fn Joiner.release_until(edit self, deadline: Moment, edit events: List<Event>) {
  if @halt is some(halt) and halt.first_point <= deadline { @release(edit events) }
}

fn Joiner.release(edit self, edit events: List<Event>) {
  Halt { vehicle, stretch, .. } = @halt.take() else return
  events.push(:stretch(vehicle, stretch))
}
