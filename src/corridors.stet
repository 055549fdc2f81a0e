// The runs of streets that are timed as a whole.
import ./links { Link }
import ./routes { is_connected }
import ./speeds
import ./stretches { Seconds }

pub type FreeSpeed = Int where 1 <= it <= 130  // km/h

pub type Corridor {
  pub readonly name: Text,
  pub readonly links: List<Link>,    // in driving order
  pub readonly free_time: Seconds?,  // none if it has no speeds
}
  claim @links.size > 0 and is_connected(@links)

pub fn Corridor.new(take name: Text, first: Link, speed: FreeSpeed?) -> Corridor {
  Corridor { name, links: [first], free_time: speed.map(it => time_at(first, it)) }
}

pub fn Corridor.last_link(self) -> Link { @links[@links.size - 1] }

pub fn Corridor.extend(edit self, link: Link, speed: FreeSpeed?) {
  proved require @last_link().end() == link.start()
  proved require (speed is none) == (@free_time is none)

  @links.push(link)
  if edit @free_time is some(time) and speed is some(it) { time += time_at(link, it) }
}

fn time_at(link: Link, speed: FreeSpeed) -> Seconds {
  // It's rounded half up to a millisecond. 1 cm/ms is 36 km/h, which isn't taken from the code.
  claim -speed < (result.units * speed - link.length() * 36) * 2 <= speed

  speeds.time_for(link.length(), speed)
}
