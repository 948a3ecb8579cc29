// What any printer and its driver need. To start from a sample, copy this and common.c, along with
// either the office files or the compact ones.
#ifndef COMMON_H
#define COMMON_H

#include <stdio.h>
#include "paper.h"

#define MM(n) ((int64_t)(n) * 1000)

enum { INPUT_TRAY, OUTPUT_TRAY, TRAY_COUNT };

// The length of a sheet of A4.
enum { SHEET_MM = 297 };

// Ends the program if a command was refused. It takes any result whose failure is a paper_Refusal,
// all of which have the kinds `ok` and `failed` in the same order.
#define MUST(call) __extension__({ \
  __auto_type result_ = (call); \
  if (result_.kind != paper_NothingOrRefusal_ok) refused(#call, result_.failed); \
  result_; \
})
void refused(const char *call, paper_Refusal refusal);

// Builds a printer with some A4 in its input tray, or ends the program if the layout is bad. Free it
// with paper_drop_Printer.
paper_Printer new_printer(const paper_Layout *layout, int sheets);

// Does what a user would about any jams: opens the doors, pulls the sheets out and closes the doors.
void clear_jams(paper_Printer *printer);

// What a driver made of one sheet, going only by the sensors.
typedef enum { PRINTED, NOT_FED, DOUBLE_FED, JAMMED } Outcome;

typedef struct {
  paper_Printer *printer;
  // How fast it runs the paper, in mm/s.
  int speed;
  // Sensor changes are written to `log` with these names, unless that's NULL.
  FILE *log;
  const char *const *sensor_names;
} Driver;

// Returns how long the paper takes to go some millimeters.
int travel_time(const Driver *driver, int mm);

void wait_for(const Driver *driver, int64_t duration);

// Polls a sensor until it's blocked or clear. Gives up once the paper should have gone `mm`.
bool sees(const Driver *driver, int sensor, bool is_blocked, int mm);

#endif
