// A driver for the office printer. Like a real one, it knows only what its sensors tell it.
#include "office.h"

enum { SPEED = 200 };

static void set_motor(const Driver *driver, int motor, int speed) {
  MUST(paper_Printer_set_motor(driver->printer, motor, speed));
}

// Sends the sheet into the spur, and from there backward round the loop to the print sensor.
static bool turn_over(const Driver *driver) {
  MUST(paper_Printer_set_gate(driver->printer, SPUR_GATE, true));
  if (!sees(driver, SPUR_SENSOR, true, 60) || !sees(driver, SPUR_SENSOR, false, SHEET_MM + 20)) return false;

  set_motor(driver, SPUR_MOTOR, -SPEED);
  MUST(paper_Printer_set_gate(driver->printer, SPUR_GATE, false));
  return sees(driver, PRINT_SENSOR, true, 700);
}

static Outcome run(const Driver *driver, bool is_two_sided) {
  MUST(paper_Printer_set_gate(driver->printer, SPUR_GATE, false));
  for (int motor = 0; motor < MOTOR_COUNT; motor++) set_motor(driver, motor, SPEED);
  if (!sees(driver, FEED_SENSOR, true, 200)) return NOT_FED;
  set_motor(driver, PICK_MOTOR, 0);

  // Paper that blocks the sensor for too long is two sheets, which go straight out, or is jammed.
  bool is_single = sees(driver, FEED_SENSOR, false, SHEET_MM + 10);
  if (is_single && is_two_sided && !turn_over(driver)) return JAMMED;
  if (!sees(driver, EXIT_SENSOR, true, 250) || !sees(driver, EXIT_SENSOR, false, 2 * SHEET_MM)) return JAMMED;

  wait_for(driver, travel_time(driver, 30));
  return is_single ? PRINTED : DOUBLE_FED;
}

Outcome print_sheet(paper_Printer *printer, bool is_two_sided, FILE *log) {
  static const char *const sensor_names[SENSOR_COUNT] = {"feed", "print", "exit", "spur"};
  Driver driver = {.printer = printer, .speed = SPEED, .log = log, .sensor_names = sensor_names};
  Outcome outcome = run(&driver, is_two_sided);
  for (int motor = 0; motor < MOTOR_COUNT; motor++) set_motor(&driver, motor, 0);
  wait_for(&driver, 50);  // The motors take 20 ms to stop.
  return outcome;
}
