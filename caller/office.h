// An invented office printer, and a driver for it.
//
//   input -> feed -> print -> gate -> exit -> output
//                      ^          \-> spur
//                      \--- loop <---/
#ifndef OFFICE_H
#define OFFICE_H

#include "common.h"

enum { FEED_DOOR, FRONT_DOOR, TOP_DOOR, REAR_DOOR, DOOR_COUNT };
enum { PICK_MOTOR, MAIN_MOTOR, SPUR_MOTOR, MOTOR_COUNT };
enum { FEED_SENSOR, PRINT_SENSOR, EXIT_SENSOR, SPUR_SENSOR, SENSOR_COUNT };
enum { SPUR_GATE, GATE_COUNT };
enum {
  PICK_ROLLER, FEED_ROLLER, DRUM_ROLLER, FUSER_ROLLER, EXIT_ROLLER, SPUR_ROLLER,
  UPPER_LOOP_ROLLER, LOWER_LOOP_ROLLER, ROLLER_COUNT
};

// Builds the printer, with some A4 in its input tray. Free it with paper_drop_Printer.
paper_Printer new_office_printer(int sheets);

// Prints one sheet, and then stops the motors. Sensor changes are written to `log`, unless it's NULL.
Outcome print_sheet(paper_Printer *printer, bool is_two_sided, FILE *log);

#endif
