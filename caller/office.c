// The office printer's paper path, and its user.
#include <stdlib.h>
#include "office.h"

enum { FEED, PRINT, EXIT, SPUR, LOOP, TRACK_COUNT };

#define INTO(track) {.kind = paper_Way_into, .into = (track)}

void refused(const char *call, paper_Refusal refusal) {
  paper_Str message = paper_Refusal_message(refusal);
  fprintf(stderr, "%s: %.*s\n", call, (int)message.size, message.data);
  exit(1);
}

paper_Printer new_office_printer(int sheets) {
  // A way that's left out is a wall.
  paper_Track tracks[TRACK_COUNT] = {
    [FEED] = {.length = MM(150), .ahead = INTO(PRINT), .door = FEED_DOOR},
    [PRINT] = {.length = MM(300), .ahead = {.kind = paper_Way_gate, .gate = SPUR_GATE}, .door = FRONT_DOOR},
    [EXIT] = {.length = MM(100), .ahead = {.kind = paper_Way_tray, .tray = OUTPUT_TRAY}, .door = TOP_DOOR},
    [SPUR] = {.length = MM(400), .behind = INTO(LOOP), .door = TOP_DOOR},
    [LOOP] = {.length = MM(500), .ahead = INTO(PRINT), .door = REAR_DOOR},
  };
  paper_Roller rollers[ROLLER_COUNT] = {
    [PICK_ROLLER] = {.track = FEED, .at = 0, .motor = PICK_MOTOR,
                     .kind = {.kind = paper_RollerKind_pick, .pick = INPUT_TRAY}},
    [FEED_ROLLER] = {.track = FEED, .at = MM(100), .motor = MAIN_MOTOR},
    [DRUM_ROLLER] = {.track = PRINT, .at = MM(50), .motor = MAIN_MOTOR},
    [FUSER_ROLLER] = {.track = PRINT, .at = MM(250), .motor = MAIN_MOTOR},
    [EXIT_ROLLER] = {.track = EXIT, .at = MM(100), .motor = MAIN_MOTOR},
    [SPUR_ROLLER] = {.track = SPUR, .at = MM(50), .motor = SPUR_MOTOR},
    [UPPER_LOOP_ROLLER] = {.track = LOOP, .at = MM(100), .motor = MAIN_MOTOR},
    [LOWER_LOOP_ROLLER] = {.track = LOOP, .at = MM(350), .motor = MAIN_MOTOR},
  };
  paper_Sensor sensors[SENSOR_COUNT] = {
    [FEED_SENSOR] = {.track = FEED, .at = MM(120)},
    [PRINT_SENSOR] = {.track = PRINT, .at = MM(150)},
    [EXIT_SENSOR] = {.track = EXIT, .at = MM(80)},
    [SPUR_SENSOR] = {.track = SPUR, .at = MM(10)},
  };
  paper_Motor motors[MOTOR_COUNT] = {{.acceleration = 10}, {.acceleration = 10}, {.acceleration = 10}};
  paper_Gate gates[GATE_COUNT] = {{.off = INTO(EXIT), .on = INTO(SPUR), .swing_time = 50}};

  paper_PrinterOrBadLayout made = paper_Printer_new(&(paper_Layout){
    .tracks = {.data = tracks, .size = TRACK_COUNT},
    .rollers = {.data = rollers, .size = ROLLER_COUNT},
    .sensors = {.data = sensors, .size = SENSOR_COUNT},
    .motors = {.data = motors, .size = MOTOR_COUNT},
    .gates = {.data = gates, .size = GATE_COUNT},
    .tray_count = TRAY_COUNT,
    .door_count = DOOR_COUNT,
  });
  if (made.kind == paper_PrinterOrBadLayout_failed) {
    paper_Text message = paper_BadLayout_message(&made.failed);
    fprintf(stderr, "%.*s\n", (int)message.size, message.data);
    paper_drop_Text(&message);
    exit(1);
  }

  paper_Paper a4 = {.length = MM(297), .slack = MM(5)};
  MUST(paper_Printer_load(&made.ok, INPUT_TRAY, sheets, &a4));
  return made.ok;
}

void clear_jams(paper_Printer *printer) {
  paper_IntList doors = paper_Printer_doors_to_open(printer);
  paper_JamList jams = paper_Printer_jams(printer);
  for (size_t i = 0; i < doors.size; i++) MUST(paper_Printer_set_door(printer, doors.data[i], true));
  for (size_t i = 0; i < jams.size; i++) MUST(paper_Printer_remove_sheet(printer, jams.data[i].sheet));
  for (size_t i = 0; i < doors.size; i++) MUST(paper_Printer_set_door(printer, doors.data[i], false));
  paper_drop_JamList(&jams);
  paper_drop_IntList(&doors);
}
