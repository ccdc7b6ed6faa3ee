import rubblemap { FloorMap, PresentState, Thresholds }
import ./helpers { one_reading, slab, start }

// Each H is a scan that hits the slab's cell, each p is one that passes it, and each | is a break.
fn map_after(events: Str) -> FloorMap {
  var map = FloorMap.new(0.5)
  for time, event in events.bytes {
    match event {
      'H' => _ = map.add(start, one_reading(1.0, time))
      'p' => _ = map.add(start, one_reading(3.0, time))
      else => map.mark_break(time)
    }
  }

  map
}

fn by_default(events: Str) -> PresentState { map_after(events).present_state(slab) }

test by_default {
  ""          => :unseen
  "||"        => :unseen
  "p"         => :open
  "|p"        => :open
  "p|p"       => :open
  "p|"        => :unchecked
  "H|ppp|"    => :unchecked
  "H|"        => :blocked
  "H|H"       => :blocked
  "Hpp|H"     => :blocked
  "p|H|"      => :blocked
  "p|H"       => :fallen
  "p|||Hp"    => :fallen
  "H|ppp|H"   => :fallen
  "H|pp|H"    => :blocked
  "p|Hpp"     => :disputed
  "Hpp|"      => :disputed
  "H|pp"      => :disputed
  "H|pp|"     => :disputed
  "H|pp|pp|p" => :disputed
  "Hpp|pp"    => :disputed
  "Hpp|ppp"   => :open
  "H|p|ppp"   => :open
  "H|ppp|p"   => :open
  "H|ppp"     => :cleared
  "H|||ppp"   => :cleared
}

fn leniently(events: Str, enough_passes: Size) -> PresentState {
  map_after(events).present_state(slab, Thresholds { open_up_to: 34 }, enough_passes)
}

test leniently {
  "H|p", 0       => :cleared
  "H|p", 1       => :cleared
  "H|", 0        => :blocked
  "H|Hpp", 2     => :cleared
  "H|Hpp", 3     => :disputed
  "Hpp|H", 3     => :fallen
  "H|p", 1 << 56 => :disputed
  "p|p", 1 << 56 => :open
}
