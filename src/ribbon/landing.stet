// How a ribbon leaves the path, by falling into a tray or by hand.

part of ribbon

// How a sheet falls into a tray.
pub data Landing { tray: Int, is_turned_over: Bool }

fn Ribbon.is_in_open_roller(self, mechanism: Mechanism) -> Bool {
  claim result == any nip: Nip {
    @span.has(nip.at)
      and is_on_route(nip, @route.legs, mechanism.layout)
      and not is_closed(nip, mechanism.open_rollers())
  }

  for number, roller in mechanism.layout.rollers {
    prove every leg in @route.legs {
      nip = Nip {
        roller: number,
        at: leg.position_of(roller.at),
        is_forward: leg.is_forward,
        is_one_way: roller.kind is not :plain,
      }

      if leg.track == roller.track { is_on_route(nip, @route.legs, mechanism.layout) }
    }

    if mechanism.is_open(number) and @covers(roller.track, roller.at) { return true }
  }

  false
}

// Paper that no roller holds tips into a tray if more than half of it hangs over that.
fn Ribbon.landing(self) -> Landing? {
  twice_middle = @span.tail + @span.head
  if 2 * @route.start() <= twice_middle <= 2 * @route.end() { return none }

  is_head_first = twice_middle > 2 * @route.end()
  tray = if is_head_first { @route.head_tray } else { @route.tail_tray }
  leg = @route.legs[if is_head_first { @route.legs.size - 1 } else { 0 }]
  Landing {
    tray: tray else panic("a sheet only leaves its tracks to hang over a tray"),
    // Paper that has been through a turnover loop lies with its head toward its track's start.
    is_turned_over: not leg.is_forward,
  }
}

// Returns whether all of the paper is over a tray. An edge that's right at the track's end counts.
pub fn Ribbon.is_wholly_over(self, tray: Int) -> Bool {
  (@route.tail_tray == tray and @span.head <= @route.start())
    or (@route.head_tray == tray and @span.tail >= @route.end())
}

// Returns whether the head points toward the start of every track that the paper lies on, as it
// does once it's wholly into a turnover loop.
pub fn Ribbon.is_turned_over(self) -> Bool { @route.legs.all(leg => not leg.is_forward) }
