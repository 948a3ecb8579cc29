// The compact printer's paper path and driver. The motor never stops, and clutches do the rest.
#include <stdlib.h>
#include "compact.h"

enum { MOTOR };
enum { PICK_CLUTCH, REGISTRATION_CLUTCH, CLUTCH_COUNT };
enum { REGISTRATION_SENSOR, DELIVERY_SENSOR, COMPACT_SENSOR_COUNT };

enum { SPEED = 200, ENGAGE_TIME = 20, RELEASE_TIME = 10 };
enum { SHEET_MM = 297, REGISTRATION_MM = 160, PATH_MM = 300 };

// How far each sensor is before its roller.
enum { SENSOR_GAP_MM = 20 };

// How long the paper takes to go some millimeters.
#define TRAVEL_TIME(mm) ((mm) * 1000 / SPEED)

#define ON_CLUTCH(clutch) {.is_some = true, .value = (clutch)}

paper_Printer new_compact_printer(int sheets) {
  paper_Track track = {.length = MM(PATH_MM), .ahead = {.kind = paper_Way_tray, .tray = OUTPUT_TRAY}};
  paper_Roller rollers[COMPACT_ROLLER_COUNT] = {
    [PICKUP_ROLLER] = {.at = 0, .motor = MOTOR, .clutch = ON_CLUTCH(PICK_CLUTCH),
                       .kind = {.kind = paper_RollerKind_pick, .pick = INPUT_TRAY}},
    [TRANSPORT_ROLLER] = {.at = MM(80), .motor = MOTOR},
    [REGISTRATION_ROLLER] = {.at = MM(REGISTRATION_MM), .motor = MOTOR, .clutch = ON_CLUTCH(REGISTRATION_CLUTCH)},
    [DELIVERY_ROLLER] = {.at = MM(PATH_MM), .motor = MOTOR, .ratio = 1005},
  };
  paper_Sensor sensors[COMPACT_SENSOR_COUNT] = {
    [REGISTRATION_SENSOR] = {.at = MM(REGISTRATION_MM - SENSOR_GAP_MM)},
    [DELIVERY_SENSOR] = {.at = MM(PATH_MM - SENSOR_GAP_MM)},
  };
  paper_Motor motor = {.acceleration = 2};
  paper_Clutch clutch = {.engage_time = ENGAGE_TIME, .release_time = RELEASE_TIME, .kind = paper_ClutchKind_braking};
  paper_Clutch clutches[CLUTCH_COUNT] = {clutch, clutch};

  paper_PrinterOrBadLayout made = paper_Printer_new(&(paper_Layout){
    .tracks = {.data = &track, .size = 1},
    .rollers = {.data = rollers, .size = COMPACT_ROLLER_COUNT},
    .sensors = {.data = sensors, .size = COMPACT_SENSOR_COUNT},
    .motors = {.data = &motor, .size = 1},
    .clutches = {.data = clutches, .size = CLUTCH_COUNT},
    .tray_count = TRAY_COUNT,
    .door_count = 1,
  });
  if (made.kind == paper_PrinterOrBadLayout_failed) {
    paper_Text message = paper_BadLayout_message(&made.failed);
    fprintf(stderr, "%.*s\n", (int)message.size, message.data);
    paper_drop_Text(&message);
    exit(1);
  }

  paper_Paper a4 = {.length = MM(SHEET_MM), .slack = MM(5)};
  MUST(paper_Printer_load(&made.ok, INPUT_TRAY, sheets, &a4));
  return made.ok;
}

static void wait_for(paper_Printer *printer, int64_t duration) {
  paper_SensorChangeList changes = MUST(paper_Printer_advance(printer, duration)).ok;
  paper_drop_SensorChangeList(&changes);
}

// Polls a sensor until it's blocked or clear. Gives up once the paper should have gone `mm`.
static bool sees(paper_Printer *printer, int sensor, bool is_blocked, int mm) {
  for (int left = TRAVEL_TIME(mm); left > 0; left--) {
    wait_for(printer, 1);
    if (MUST(paper_Printer_is_blocked(printer, sensor)).ok == is_blocked) return true;
  }
  return false;
}

bool register_sheet(paper_Printer *printer, int bow_mm) {
  MUST(paper_Printer_set_motor(printer, MOTOR, SPEED));
  MUST(paper_Printer_set_clutch(printer, PICK_CLUTCH, true));
  bool has_come = sees(printer, REGISTRATION_SENSOR, true, REGISTRATION_MM + 40);
  MUST(paper_Printer_set_clutch(printer, PICK_CLUTCH, false));
  if (!has_come) return false;

  // The bow goes on growing while the clutch engages, so it's told that much earlier.
  wait_for(printer, TRAVEL_TIME(SENSOR_GAP_MM + bow_mm) - ENGAGE_TIME);
  MUST(paper_Printer_set_clutch(printer, REGISTRATION_CLUTCH, true));
  wait_for(printer, ENGAGE_TIME);
  return true;
}

Outcome deliver_sheet(paper_Printer *printer) {
  bool has_gone = sees(printer, DELIVERY_SENSOR, true, PATH_MM - REGISTRATION_MM) &&
                  sees(printer, DELIVERY_SENSOR, false, 2 * SHEET_MM);
  MUST(paper_Printer_set_clutch(printer, REGISTRATION_CLUTCH, false));
  wait_for(printer, TRAVEL_TIME(SENSOR_GAP_MM + 10));
  return has_gone ? PRINTED : JAMMED;
}

void turn_stack_over(paper_Printer *printer) {
  paper_StackedSheetList stack = MUST(paper_Printer_stack(printer, OUTPUT_TRAY)).ok;
  int64_t *pile = malloc(stack.size * sizeof *pile);
  if (!pile && stack.size > 0) abort();
  for (size_t i = 0; i < stack.size; i++) pile[i] = stack.data[i].sheet;

  MUST(paper_Printer_empty_tray(printer, OUTPUT_TRAY));
  MUST(paper_Printer_put_back(printer, INPUT_TRAY, (paper_IntSlice){pile, stack.size}, true));
  free(pile);
  paper_drop_StackedSheetList(&stack);
}
