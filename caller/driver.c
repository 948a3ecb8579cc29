// A driver for the office printer. Like a real one, it knows only what its sensors tell it.
#include <inttypes.h>
#include "office.h"

enum { SPEED = 200, SHEET_MM = 297 };

// How long the paper takes to go some millimeters.
#define TRAVEL_TIME(mm) ((mm) * 1000 / SPEED)

typedef struct {
  paper_Printer *printer;
  FILE *log;
} Driver;

static void wait_for(Driver *driver, int64_t duration) {
  static const char *const names[SENSOR_COUNT] = {"feed", "print", "exit", "spur"};
  paper_SensorChangeList changes = MUST(paper_Printer_advance(driver->printer, duration)).ok;
  for (size_t i = 0; driver->log && i < changes.size; i++) {
    paper_SensorChange change = changes.data[i];
    fprintf(driver->log, "%7" PRId64 " ms  %s sensor %s\n", change.time, names[change.sensor],
            change.is_blocked ? "blocked" : "clear");
  }
  paper_drop_SensorChangeList(&changes);
}

// Polls a sensor until it's blocked or clear. Gives up once the paper should have gone `mm`.
static bool sees(Driver *driver, int sensor, bool is_blocked, int mm) {
  for (int left = TRAVEL_TIME(mm); left > 0; left--) {
    wait_for(driver, 1);
    if (MUST(paper_Printer_is_blocked(driver->printer, sensor)).ok == is_blocked) return true;
  }
  return false;
}

static void set_motor(Driver *driver, int motor, int speed) {
  MUST(paper_Printer_set_motor(driver->printer, motor, speed));
}

// Sends the sheet into the spur, and from there backward round the loop to the print sensor.
static bool turn_over(Driver *driver) {
  MUST(paper_Printer_set_gate(driver->printer, SPUR_GATE, true));
  if (!sees(driver, SPUR_SENSOR, true, 60) || !sees(driver, SPUR_SENSOR, false, SHEET_MM + 20)) return false;

  set_motor(driver, SPUR_MOTOR, -SPEED);
  MUST(paper_Printer_set_gate(driver->printer, SPUR_GATE, false));
  return sees(driver, PRINT_SENSOR, true, 700);
}

static Outcome run(Driver *driver, bool is_two_sided) {
  MUST(paper_Printer_set_gate(driver->printer, SPUR_GATE, false));
  for (int motor = 0; motor < MOTOR_COUNT; motor++) set_motor(driver, motor, SPEED);
  if (!sees(driver, FEED_SENSOR, true, 200)) return NOT_FED;
  set_motor(driver, PICK_MOTOR, 0);

  // Paper that blocks the sensor for too long is two sheets, which go straight out, or is jammed.
  bool is_single = sees(driver, FEED_SENSOR, false, SHEET_MM + 10);
  if (is_single && is_two_sided && !turn_over(driver)) return JAMMED;
  if (!sees(driver, EXIT_SENSOR, true, 250) || !sees(driver, EXIT_SENSOR, false, 2 * SHEET_MM)) return JAMMED;

  wait_for(driver, TRAVEL_TIME(30));
  return is_single ? PRINTED : DOUBLE_FED;
}

Outcome print_sheet(paper_Printer *printer, bool is_two_sided, FILE *log) {
  Driver driver = {printer, log};
  Outcome outcome = run(&driver, is_two_sided);
  for (int motor = 0; motor < MOTOR_COUNT; motor++) set_motor(&driver, motor, 0);
  wait_for(&driver, 50);  // The motors take 20 ms to stop.
  return outcome;
}
