// The faults that a test has injected, and that haven't yet played out. Each is tied to a sheet and
// not to a time, so that it strikes at the same place however the driver's timing changes.

// A roller's loss of grip on one sheet.
pub data Slip {
  sheet: Int,
  roller: Int,
  // How much of the roller's speed is lost, from 0 to 100. The roller's signed speed is summed
  // while the slip runs, and it drives the sheet by what's left of that, rounded toward 0.
  percent: Int,
  // How long it lasts. Only the time in which the roller turns on the sheet counts.
  duration: Int,
}

// What a slip does in one millisecond: the percent that it takes, and the speed that it leaves.
pub data Loss { percent: Int, kept_speed: Int }

// The loss that counts for each slipping roller.
pub type Losses = Map<Int, Loss>

// A slip's speed is worked out from the totals since it began, so that rounding loses no travel.
type SlipState { percent: Int, time_to_go: Int, roller_travel: Int = 0, travel: Int = 0 }
  claim @travel == @roller_travel * (100 - @percent) / 100
  // So however long it runs, it takes its percent to within a micrometer.
  claim (100 * (@roller_travel - @travel) - @percent * @roller_travel).abs() < 100

fn SlipState.run(edit self, roller_speed: Int) -> Loss {
  claim @roller_travel == old @roller_travel + roller_speed
  claim result.kept_speed == @travel - old @travel

  before = @travel
  @time_to_go -= 1
  @roller_travel += roller_speed
  @travel = @roller_travel * (100 - @percent) / 100
  Loss { percent: @percent, kept_speed: @travel - before }
}

pub type Faults {
  // The slips for each sheet and roller, which happen one after another. No queue is empty.
  slips: Map<(Int, Int), Deque<SlipState>> = Map(),
  // For each sheet that will drag another with it, how far behind that one will be.
  pub readonly double_feeds: Map<Int, Int> = Map(),
}

pub fn Faults.new() -> Faults { Faults {} }

pub fn Faults.add_slip(edit self, slip: Slip) {
  if slip.duration == 0 { return }
  @slips.get_or_insert((slip.sheet, slip.roller), Deque())
    .push_back(SlipState { percent: slip.percent, time_to_go: slip.duration })
}

pub fn Faults.has_slips(self) -> Bool { not @slips.is_empty() }

pub fn Faults.has_slip(self, sheet: Int, roller: Int) -> Bool { @slips.has((sheet, roller)) }

// Uses up a millisecond of a roller's next slip on a sheet, while the roller turns at a speed.
pub fn Faults.take_slip(edit self, sheet: Int, roller: Int, speed: Int) -> Loss {
  require @has_slip(sheet, roller)

  edit queue = @slips[(sheet, roller)]
  loss = queue[0].run(speed)
  if queue[0].time_to_go == 0 { _ = queue.pop_front() }
  if queue.is_empty() { _ = @slips.swap_remove((sheet, roller)) }
  loss
}

pub fn Faults.add_double_feed(edit self, sheet: Int, lag: Int) { @double_feeds[sheet] = lag }

// Uses up a sheet's double feed, if it has one, and returns its lag.
pub fn Faults.take_double_feed(edit self, sheet: Int) -> Int? { @double_feeds.swap_remove(sheet) }
