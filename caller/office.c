// The office printer's paper path.
#include "office.h"

enum { FEED, PRINT, EXIT, SPUR, LOOP, TRACK_COUNT };

#define INTO(track) {.kind = paper_Way_into, .into = (track)}

paper_Printer new_office_printer(int sheets) {
  // A way that's left out is a wall.
  paper_Track tracks[TRACK_COUNT] = {
    [FEED] = {.length = MM(150), .ahead = INTO(PRINT), .door = FEED_DOOR},
    [PRINT] = {.length = MM(300), .ahead = {.kind = paper_Way_gate, .gate = SPUR_GATE}, .door = FRONT_DOOR},
    [EXIT] = {.length = MM(100), .ahead = {.kind = paper_Way_tray, .tray = OUTPUT_TRAY}, .door = TOP_DOOR},
    [SPUR] = {.length = MM(400), .behind = INTO(LOOP), .door = TOP_DOOR},
    [LOOP] = {.length = MM(500), .ahead = INTO(PRINT), .door = REAR_DOOR},
  };
  paper_Roller rollers[ROLLER_COUNT] = {
    [PICK_ROLLER] = {.track = FEED, .at = 0, .motor = PICK_MOTOR,
                     .kind = {.kind = paper_RollerKind_pick, .pick = INPUT_TRAY}},
    [FEED_ROLLER] = {.track = FEED, .at = MM(100), .motor = MAIN_MOTOR},
    [DRUM_ROLLER] = {.track = PRINT, .at = MM(50), .motor = MAIN_MOTOR},
    [FUSER_ROLLER] = {.track = PRINT, .at = MM(250), .motor = MAIN_MOTOR},
    [EXIT_ROLLER] = {.track = EXIT, .at = MM(100), .motor = MAIN_MOTOR},
    [SPUR_ROLLER] = {.track = SPUR, .at = MM(50), .motor = SPUR_MOTOR},
    [UPPER_LOOP_ROLLER] = {.track = LOOP, .at = MM(100), .motor = MAIN_MOTOR},
    [LOWER_LOOP_ROLLER] = {.track = LOOP, .at = MM(350), .motor = MAIN_MOTOR},
  };
  paper_Sensor sensors[SENSOR_COUNT] = {
    [FEED_SENSOR] = {.track = FEED, .at = MM(120)},
    [PRINT_SENSOR] = {.track = PRINT, .at = MM(150)},
    [EXIT_SENSOR] = {.track = EXIT, .at = MM(80)},
    [SPUR_SENSOR] = {.track = SPUR, .at = MM(10)},
  };
  paper_Motor motors[MOTOR_COUNT] = {{.acceleration = 10}, {.acceleration = 10}, {.acceleration = 10}};
  paper_Gate gates[GATE_COUNT] = {{.off = INTO(EXIT), .on = INTO(SPUR), .swing_time = 50}};

  paper_Layout layout = {
    .tracks = {.data = tracks, .size = TRACK_COUNT},
    .rollers = {.data = rollers, .size = ROLLER_COUNT},
    .sensors = {.data = sensors, .size = SENSOR_COUNT},
    .motors = {.data = motors, .size = MOTOR_COUNT},
    .gates = {.data = gates, .size = GATE_COUNT},
    .tray_count = TRAY_COUNT,
    .door_count = DOOR_COUNT,
  };
  return new_printer(&layout, sheets);
}
