// The rows of a period that haven't been published. A row waits for its undecided times, so that
// they don't become late.
import ./stretches { Seconds }

// What a row keeps of the times that count toward it.
pub trait Figures {
  empty() -> Self
  add(edit self, seconds: Seconds)
}

pub data Tally<F> { figures: F, is_late: Bool, undecided: Size = 0 }

// One kind of row, by what each is about.
pub type Tallies<K: Key + Copy + Owned, F: Figures + Copy + Owned> {
  pub readonly rows: Map<K, Tally<F>>,
}

pub fn Tallies.new() -> Tallies<K, F> { Tallies { rows: Map() } }

// Makes a row wait for one more time. A row's first time decides whether it's late.
pub fn Tallies.hold(edit self, key: K, is_late: Bool) {
  @rows.get_or_insert_by(key, () => Tally { figures: F.empty(), is_late }).undecided += 1
}

// Ends the wait for a time that was held.
pub fn Tallies.decide(edit self, key: K, seconds: Seconds, is_timed: Bool) {
  edit tally = @rows[key]
  tally.undecided -= 1
  if is_timed { tally.figures.add(seconds) }
}

// Removes and returns the rows that wait for nothing, in the given order.
pub fn Tallies.take_decided(edit self, order: fn(K) -> Int) -> List<(K, Tally<F>)> {
  claim every row in result { identical((old @rows).get(row.0), some(row.1)) }
  claim every key, tally in @rows { identical((old @rows).get(key), some(tally)) }

  var decided = List<(K, Tally<F>)>()
  for key, tally in take replace(edit @rows, Map()) {
    if tally.undecided > 0 { @rows[key] = tally } else { decided.push((key, tally)) }
  }

  decided.sort_by_int(row => order(row.0))
  decided
}
