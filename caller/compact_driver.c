// A driver for the compact printer. The motor never stops, and clutches do the rest.
#include "compact.h"

enum { SPEED = 200 };

bool register_sheet(paper_Printer *printer, int bow_mm) {
  Driver driver = {.printer = printer, .speed = SPEED};
  MUST(paper_Printer_set_motor(printer, ONLY_MOTOR, SPEED));
  MUST(paper_Printer_set_clutch(printer, PICK_CLUTCH, true));
  bool has_come = sees(&driver, REGISTRATION_SENSOR, true, REGISTRATION_MM + 40);
  MUST(paper_Printer_set_clutch(printer, PICK_CLUTCH, false));
  if (!has_come) return false;

  // The bow goes on growing while the clutch engages, so it's told that much earlier.
  wait_for(&driver, travel_time(&driver, SENSOR_GAP_MM + bow_mm) - ENGAGE_TIME);
  MUST(paper_Printer_set_clutch(printer, REGISTRATION_CLUTCH, true));
  wait_for(&driver, ENGAGE_TIME);
  return true;
}

Outcome deliver_sheet(paper_Printer *printer) {
  Driver driver = {.printer = printer, .speed = SPEED};
  bool has_gone = sees(&driver, DELIVERY_SENSOR, true, PATH_MM - REGISTRATION_MM) &&
                  sees(&driver, DELIVERY_SENSOR, false, 2 * SHEET_MM);
  MUST(paper_Printer_set_clutch(printer, REGISTRATION_CLUTCH, false));
  wait_for(&driver, travel_time(&driver, SENSOR_GAP_MM + 10));
  return has_gone ? PRINTED : JAMMED;
}
