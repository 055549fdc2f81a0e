// What it means for lines to be joined from events, and what follows from that.
part of joining

pub spec fn end_of(event: Event) -> Moment {
  if event is :stretch(_, stretch) { stretch.end } else { Moment.epoch() }
}

spec fn is_still(event: Event) -> Bool {
  event is :stretch(_, stretch)
    and stretch.shares.size == 1
    and stretch.shares[0].piece.from == stretch.shares[0].piece.to
}

type TimeKind = driving | layover

// The time of one kind that the stretch gives to a link.
spec fn link_ms(stretch: Stretch, link: Link, kind: TimeKind) -> Int {
  stretch.shares.sum(share => {
    if share.piece.link != link {
      0
    } else if kind is :driving {
      share.driving.units
    } else {
      share.layover.units
    }
  })
}

spec fn total_ms(events: [Event], link: Link, kind: TimeKind) -> Int {
  events.sum(event => if event is :stretch(_, stretch) { link_ms(stretch, link, kind) } else { 0 })
}

spec fn driving_ms(event: Event) -> Int {
  if event is :stretch(_, stretch) and stretch.shares.size == 1 {
    stretch.shares[0].driving.units
  } else {
    0
  }
}

spec fn layover_ms(event: Event) -> Int {
  if event is :stretch(_, stretch) and stretch.shares.size == 1 {
    stretch.shares[0].layover.units
  } else {
    0
  }
}

// The parts are the bus's still stretches at one place. The whole has that place, the first one's
// start, the last one's end, and the sums of their seconds.
spec fn is_joined(bus: Str, whole: Stretch, parts: [Event]) -> Bool {
  if parts.size == 0 or whole.shares.size != 1 { return false }

  share = whole.shares[0]
  share.piece.from == share.piece.to
    and parts[0] is :stretch(_, first)
    and whole.start == first.start
    and whole.end == end_of(parts[parts.size - 1])
    and share.driving.units == parts.sum(event => driving_ms(event))
    and share.layover.units == parts.sum(event => layover_ms(event))
    and every event in parts {
      event is :stretch(vehicle, stretch)
        and vehicle == bus
        and stretch.shares.size == 1
        and stretch.shares[0].piece == share.piece
    }
}

spec fn stands_for(line: Event, parts: [Event]) -> Bool {
  parts == [line] or (line is :stretch(bus, whole) and is_joined(bus, whole, parts))
}

// Each line stands for the next one or more of the events, and none is left over.
pub spec fn accounts_for(lines: [Event], events: [Event]) -> Bool {
  if lines.size == 0 { return events.size == 0 }

  last = lines.size - 1
  any cut in 0..events.size {
    accounts_for(lines[..last], events[..cut]) and stands_for(lines[last], events[cut..])
  }
}

proof fn one_more_line(lines: [Event], events: [Event], line: Event, parts: [Event]) {
  require accounts_for(lines, events), stands_for(line, parts)
  claim accounts_for(lines + [line], events + parts)
}

// If the events cover a trip's time, so do the lines that are joined from them.
pub proof fn lines_cover(lines: [Event], events: [Event], trip: ClosedTrip) {
  require accounts_for(lines, events), covers(events, trip)
  claim covers(lines, trip)

  decreases lines.size

  if lines.size > 0 {
    last = lines.size - 1
    prove every cut in 0..events.size {
      if accounts_for(lines[..last], events[..cut]) and stands_for(lines[last], events[cut..]) {
        covers(lines, trip)
      }
    } by {
      if accounts_for(lines[..last], events[..cut]) and stands_for(lines[last], events[cut..]) {
        if events[cut].span(trip.vehicle) is some((start, _)) {
          earlier = ClosedTrip { ..trip, end: start }
          lines_cover(lines[..last], events[..cut], earlier)
          prove lines[last].span(trip.vehicle) == (start, trip.end) and start < trip.end
        }
      }
    }
  }
}
