// What a wait means, for the claims of `Printer.advance`, and the proof that it can be divided up.
// None of this is built into the library.

part of paper

// A printer after some time, and the changes that it has reported in that time.
spec data Outcome { printer: Printer, changes: List<SensorChange> }

// A claim can't call a method that edits. To a proof, this is none if the call doesn't return.
fn ticked(printer: Printer) -> (Printer, List<SensorChange>)? {
  var next = copy printer
  changes = next.tick()
  (next, changes)
}

spec fn outcome(printer: Printer, duration: Int) -> Outcome? {
  if duration <= 0 { return Outcome { printer, changes: [] } }

  earlier = try outcome(printer, duration - 1)
  (next, changes) = try ticked(earlier.printer)
  Outcome { printer: next, changes: earlier.changes + changes }
}

spec fn is_wait(before: Printer, duration: Int, after: Printer, changes: [SensorChange]) -> Bool {
  outcome(before, duration) is some(found)
    and identical(found.printer, after)
    and found.changes == changes
}

// What a sensor's last change says, or `before` if it has had none.
spec fn latest(changes: [SensorChange], sensor: Int, before: Bool) -> Bool {
  changes.last_where(change => change.sensor == sensor)?.is_blocked else before
}

// Two waits leave the same printer, and return the same changes, as one that's as long as both.
pub fn waits_can_be_divided(printer: Printer, first: Size, second: Size) -> ProofOnly<Bool> {
  claim succeeds and result

  var whole = copy printer, divided = copy printer
  changes = whole.advance(first + second)
  early = divided.advance(first)
  late = divided.advance(second)
  proof outcomes_add_up(printer, first, second)
  proof_only(identical(whole, divided) and changes == early + late)
}

proof fn outcomes_add_up(printer: Printer, first: Int, second: Int) {
  require first >= 0, second >= 0

  claim if outcome(printer, first) is some(early) and outcome(early.printer, second) is some(late) {
    is_wait(printer, first + second, late.printer, early.changes + late.changes)
  }

  if second > 0 { outcomes_add_up(printer, first, second - 1) }
}
