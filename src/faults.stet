// The faults that a test has injected, and that haven't yet played out. Each is tied to a sheet and
// not to a time, so that it strikes at the same place however the driver's timing changes.

// A roller's loss of grip on one sheet.
pub data Slip {
  sheet: Int,
  roller: Int,
  // How much of the roller's speed is lost, from 0 to 100. What's left is rounded toward 0.
  percent: Int,
  // How long it lasts. Only the time in which the roller turns on the sheet counts.
  duration: Int,
}

// The percentage of its speed that each slipping roller loses in one millisecond.
pub type Losses = Map<Int, Int>

pub type Faults {
  // The slips for each sheet and roller, which happen one after another. No queue is empty.
  slips: Map<(Int, Int), Deque<Slip>> = Map(),
  // For each sheet that will drag another with it, how far behind that one will be.
  pub readonly double_feeds: Map<Int, Int> = Map(),
}

pub fn Faults.new() -> Faults { Faults {} }

pub fn Faults.add_slip(edit self, slip: Slip) {
  if slip.duration == 0 { return }
  @slips.get_or_insert((slip.sheet, slip.roller), Deque()).push_back(slip)
}

pub fn Faults.has_slips(self) -> Bool { not @slips.is_empty() }

pub fn Faults.has_slip(self, sheet: Int, roller: Int) -> Bool { @slips.has((sheet, roller)) }

// Uses up a millisecond of a roller's next slip on a sheet, and returns the percentage of its speed
// that's lost.
pub fn Faults.take_slip(edit self, sheet: Int, roller: Int) -> Int {
  require @has_slip(sheet, roller)

  edit queue = @slips[(sheet, roller)]
  percent = queue[0].percent
  queue[0].duration -= 1
  if queue[0].duration == 0 { _ = queue.pop_front() }
  if queue.is_empty() { _ = @slips.swap_remove((sheet, roller)) }
  percent
}

pub fn Faults.add_double_feed(edit self, sheet: Int, lag: Int) { @double_feeds[sheet] = lag }

// Uses up a sheet's double feed, if it has one, and returns its lag.
pub fn Faults.take_double_feed(edit self, sheet: Int) -> Int? { @double_feeds.swap_remove(sheet) }
