// Why a command was refused. A refused command changes nothing.
pub table Refusal | words: Str {
  no_such_motor   | "there's no such motor"
  no_such_gate    | "there's no such gate"
  no_such_tray    | "there's no such tray"
  no_such_sensor  | "there's no such sensor"
  no_such_door    | "there's no such door"
  no_such_sheet   | "there's no such sheet"
  no_such_roller  | "there's no such roller"
  bad_speed       | "the speed is out of range"
  bad_duration    | "the duration is negative"
  bad_count       | "the number of sheets is out of range"
  bad_paper       | "the paper's length or slack is out of range"
  bad_percent     | "the percentage is out of range"
  bad_lag         | "the lag isn't within the sheet's length"
  not_in_tray     | "the sheet isn't in a tray"
  not_in_path     | "the sheet isn't in the path"
  door_closed     | "a door over the sheet is closed"
  no_such_clutch  | "there's no such clutch"
  not_removed     | "the sheet is still in a tray or the path"
  listed_twice    | "the pile lists a sheet twice"
}

// Returns the reason in words. The text is a constant, so don't free it.
export fn Refusal.message(self) -> Str { @words }
