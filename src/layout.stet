// The description of a paper path. Distances are in micrometers, times in milliseconds and speeds
// in millimeters a second, so that a speed is also the distance that's covered in a millisecond.
// A part's number is its position in its list, from 0.

// The shortest track. It limits how many tracks one sheet can lie on.
export const min_track_length = 1000

// The longest track or sheet, which is 100 m. It keeps sums of lengths from overflowing.
export const max_length = 100_000_000

// The most trays or doors in a layout, and the most sheets in one load. It keeps a stray number
// from filling the caller's memory.
export const max_count = 100_000

// The ratio of a roller that turns just as its motor does. Ratios are in thousandths.
export const direct_ratio = 1000

// The highest ratio, in either direction.
export const max_ratio = 10_000

// Where an edge goes when it reaches an end of a track.
pub type Way =
  // Nowhere, so the sheet jams.
  | wall
  // Onto this track at its start, moving forward.
  | into(Int)
  // Onto this track at its end, moving backward.
  | back_into(Int)
  // Out over this tray.
  | tray(Int)
  // Whichever way this gate is set.
  | gate(Int)

// A stretch of paper guide. Positions on it run from 0 at its start to `length` at its end.
pub data Track {
  length: Int,
  // Where an edge goes from the end.
  ahead: Way,
  // Where an edge that's moving backward goes from the start.
  behind: Way = :wall,
  // The door that covers the track.
  door: Int = 0,
}

pub type RollerKind =
  // It turns both ways, and holds the sheet when it's stopped.
  | plain
  // It only drives forward, and lets the next roller pull the sheet through it.
  | one_way
  // A one-way roller at the start of a track, which feeds the top sheet of this tray.
  | pick(Int)

// A pair of rollers that pinch the sheet. A positive speed moves it toward the track's end.
pub data Roller {
  track: Int,
  at: Int,
  motor: Int,
  kind: RollerKind = :plain,
  // Its speed, in thousandths of its motor's. A negative ratio turns it against the motor, and 0
  // means `direct_ratio`.
  ratio: Int = 0,
  // The clutch between it and its motor. With none, it's always engaged.
  clutch: Int? = none,
}

pub fn Roller.gearing(self) -> Int {
  if @ratio == 0 { direct_ratio } else { @ratio }
}

pub data Sensor { track: Int, at: Int }

pub data Motor {
  // How much its speed can change in a millisecond. With 0, it changes at once.
  acceleration: Int = 0,
}

// A flap that chooses between two ways, neither of which is another gate. It starts off.
pub data Gate {
  off: Way,
  on: Way,
  // How long it takes to move. An edge that arrives meanwhile jams.
  swing_time: Int = 0,
}

// What a clutch does with its rollers while it's released.
pub type ClutchKind =
  // They stand still, as if their motors had stopped.
  | braking
  // They come apart, and don't hold paper.
  | opening

// It connects some rollers to their motors, and starts released.
pub data Clutch {
  // How long it waits before it acts on each command.
  engage_time: Int = 0,
  release_time: Int = 0,
  kind: ClutchKind = :braking,
}

pub data Layout {
  tracks: List<Track>,
  rollers: List<Roller>,
  sensors: List<Sensor> = [],
  motors: List<Motor>,
  gates: List<Gate> = [],
  tray_count: Int,
  door_count: Int = 1,
  clutches: List<Clutch> = [],
}

pub type Part = layout | track | roller | sensor | motor | gate | clutch

pub table Flaw      | words: Str {
  bad_count         | "has a count of trays or doors that's out of range"
  bad_length        | "has a length that's out of range"
  bad_way           | "leads to a track, a tray or a gate that doesn't exist"
  no_such_door      | "is behind a door that doesn't exist"
  no_such_motor     | "is driven by a motor that doesn't exist"
  no_such_tray      | "picks from a tray that doesn't exist"
  off_track         | "isn't on a track"
  same_spot         | "is in the same spot as another roller"
  pick_not_at_start | "picks from a tray, but isn't at the start of its track"
  second_pick       | "picks from the same tray as another roller"
  gate_to_gate      | "leads straight to a gate"
  negative          | "has a negative acceleration or swing time"
  bad_ratio         | "has a ratio that's out of range"
  no_such_clutch    | "is on a clutch that doesn't exist"
  negative_delay    | "has a negative time to engage or release"
}

// Says which part of a layout is wrong, and how.
pub data BadLayout { part: Part, number: Int, flaw: Flaw }

// Returns a sentence such as "roller 2 isn't on a track".
export fn BadLayout.message(self) -> Text {
  if @part is :layout { return "the layout {@flaw.words}" }
  "{@part.name} {@number} {@flaw.words}"
}

// What the proofs rely on: each roller has a spot of its own on a track.
pub spec fn Layout.is_sound(self) -> Bool {
  (every track in @tracks { track.length >= min_track_length })
    and every number, roller in @rollers { @has_room_for(roller, @rollers[..number]) }
}

spec fn Layout.has_room_for(self, roller: Roller, earlier: [Roller]) -> Bool {
  0 <= roller.track < @tracks.size
    and 0 <= roller.at <= @tracks[roller.track].length
    and (roller.kind is not :pick(_) or roller.at == 0)
    and every other in earlier { other.track != roller.track or other.at != roller.at }
}

// Fails at the first flaw. The other modules rely on this, and use a layout's numbers as indexes.
pub fn Layout.check(self) fails BadLayout {
  claim if succeeds { @is_sound() }

  if not 0 <= @tray_count <= max_count or not 0 <= @door_count <= max_count {
    fail BadLayout { part: :layout, number: 0, flaw: :bad_count }
  }

  for number, track in @tracks { refuse(:track, number, @track_flaw(track)) }
  for number, roller in @rollers {
    refuse(:roller, number, @roller_flaw(roller, @rollers[..number]))
  }

  for number, sensor in @sensors {
    if not @has_spot(sensor.track, sensor.at) { refuse(:sensor, number, :off_track) }
  }

  for number, motor in @motors {
    if motor.acceleration < 0 { refuse(:motor, number, :negative) }
  }

  for number, gate in @gates { refuse(:gate, number, @gate_flaw(gate)) }
  for number, clutch in @clutches {
    if min(clutch.engage_time, clutch.release_time) < 0 { refuse(:clutch, number, :negative_delay) }
  }
}

fn refuse(part: Part, number: Int, found: Flaw?) fails BadLayout {
  if found is some(flaw) { fail BadLayout { part, number, flaw } }
}

fn Layout.track_flaw(self, track: Track) -> Flaw? {
  if not min_track_length <= track.length <= max_length { return :bad_length }
  if not @has_way(track.ahead) or not @has_way(track.behind) { return :bad_way }
  if not 0 <= track.door < @door_count { return :no_such_door }
  none
}

fn Layout.roller_flaw(self, roller: Roller, earlier: [Roller]) -> Flaw? {
  if not @has_spot(roller.track, roller.at) { return :off_track }
  if not 0 <= roller.motor < @motors.size { return :no_such_motor }
  if not -max_ratio <= roller.ratio <= max_ratio { return :bad_ratio }
  if roller.clutch is some(clutch) and not 0 <= clutch < @clutches.size { return :no_such_clutch }
  if earlier.any(other => other.track == roller.track and other.at == roller.at) {
    return :same_spot
  }

  :pick(tray) = roller.kind else return none
  if not 0 <= tray < @tray_count { return :no_such_tray }
  if roller.at != 0 { return :pick_not_at_start }
  if earlier.any(other => other.kind == roller.kind) { return :second_pick }
  none
}

fn Layout.gate_flaw(self, gate: Gate) -> Flaw? {
  if gate.off is :gate(_) or gate.on is :gate(_) { return :gate_to_gate }
  if not @has_way(gate.off) or not @has_way(gate.on) { return :bad_way }
  if gate.swing_time < 0 { return :negative }
  none
}

fn Layout.has_spot(self, track: Int, at: Int) -> Bool {
  @tracks.get(track) is some(found) and 0 <= at <= found.length
}

fn Layout.has_way(self, way: Way) -> Bool {
  match way {
    :wall => true
    :into(track) | :back_into(track) => 0 <= track < @tracks.size
    :tray(tray) => 0 <= tray < @tray_count
    :gate(gate) => 0 <= gate < @gates.size
  }
}
