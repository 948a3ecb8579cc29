#include <inttypes.h>
#include <stdlib.h>
#include "common.h"

void refused(const char *call, paper_Refusal refusal) {
  paper_Str message = paper_Refusal_message(refusal);
  fprintf(stderr, "%s: %.*s\n", call, (int)message.size, message.data);
  exit(1);
}

paper_Printer new_printer(const paper_Layout *layout, int sheets) {
  paper_PrinterOrBadLayout made = paper_Printer_new(layout);
  if (made.kind == paper_PrinterOrBadLayout_failed) {
    paper_Text message = paper_BadLayout_message(&made.failed);
    fprintf(stderr, "%.*s\n", (int)message.size, message.data);
    paper_drop_Text(&message);
    exit(1);
  }

  paper_Paper a4 = {.length = MM(SHEET_MM), .slack = MM(5)};
  MUST(paper_Printer_load(&made.ok, INPUT_TRAY, sheets, &a4));
  return made.ok;
}

void clear_jams(paper_Printer *printer) {
  paper_IntList doors = paper_Printer_doors_to_open(printer);
  paper_JamList jams = paper_Printer_jams(printer);
  for (size_t i = 0; i < doors.size; i++) MUST(paper_Printer_set_door(printer, doors.data[i], true));
  for (size_t i = 0; i < jams.size; i++) MUST(paper_Printer_remove_sheet(printer, jams.data[i].sheet));
  for (size_t i = 0; i < doors.size; i++) MUST(paper_Printer_set_door(printer, doors.data[i], false));
  paper_drop_JamList(&jams);
  paper_drop_IntList(&doors);
}

int travel_time(const Driver *driver, int mm) { return mm * 1000 / driver->speed; }

void wait_for(const Driver *driver, int64_t duration) {
  paper_SensorChangeList changes = MUST(paper_Printer_advance(driver->printer, duration)).ok;
  for (size_t i = 0; driver->log && i < changes.size; i++) {
    paper_SensorChange change = changes.data[i];
    fprintf(driver->log, "%7" PRId64 " ms  %s sensor %s\n", change.time, driver->sensor_names[change.sensor],
            change.is_blocked ? "blocked" : "clear");
  }
  paper_drop_SensorChangeList(&changes);
}

bool sees(const Driver *driver, int sensor, bool is_blocked, int mm) {
  for (int left = travel_time(driver, mm); left > 0; left--) {
    wait_for(driver, 1);
    if (MUST(paper_Printer_is_blocked(driver->printer, sensor)).ok == is_blocked) return true;
  }
  return false;
}
