// An invented office printer, and a driver for it.
//
//   input -> feed -> print -> gate -> exit -> output
//                      ^          \-> spur
//                      \--- loop <---/
#ifndef OFFICE_H
#define OFFICE_H

#include <stdio.h>
#include "paper.h"

#define MM(n) ((int64_t)(n) * 1000)

enum { INPUT_TRAY, OUTPUT_TRAY, TRAY_COUNT };
enum { FEED_DOOR, FRONT_DOOR, TOP_DOOR, REAR_DOOR, DOOR_COUNT };
enum { PICK_MOTOR, MAIN_MOTOR, SPUR_MOTOR, MOTOR_COUNT };
enum { FEED_SENSOR, PRINT_SENSOR, EXIT_SENSOR, SPUR_SENSOR, SENSOR_COUNT };
enum { SPUR_GATE, GATE_COUNT };
enum {
  PICK_ROLLER, FEED_ROLLER, DRUM_ROLLER, FUSER_ROLLER, EXIT_ROLLER, SPUR_ROLLER,
  UPPER_LOOP_ROLLER, LOWER_LOOP_ROLLER, ROLLER_COUNT
};

// Ends the program if a command was refused. It takes any result whose failure is a paper_Refusal,
// all of which have the kinds `ok` and `failed` in the same order.
#define MUST(call) __extension__({ \
  __auto_type result_ = (call); \
  if (result_.kind != paper_NothingOrRefusal_ok) refused(#call, result_.failed); \
  result_; \
})
void refused(const char *call, paper_Refusal refusal);

// Builds the printer, with some A4 in its input tray. Free it with paper_drop_Printer.
paper_Printer new_office_printer(int sheets);

// Does what a user would about any jams: opens the doors, pulls the sheets out and closes the doors.
void clear_jams(paper_Printer *printer);

// What the driver made of one sheet, going only by the sensors.
typedef enum { PRINTED, NOT_FED, DOUBLE_FED, JAMMED } Outcome;

// Prints one sheet, and then stops the motors. Sensor changes are written to `log`, unless it's NULL.
Outcome print_sheet(paper_Printer *printer, bool is_two_sided, FILE *log);

#endif
