// An invented compact printer with a single motor, and a driver for it.
//
//   input -> pick -> transport -> registration -> delivery -> output
//           (clutch)                (clutch)     (0.5% fast)
#ifndef COMPACT_H
#define COMPACT_H

#include "common.h"

enum { ONLY_MOTOR };
enum { PICK_CLUTCH, REGISTRATION_CLUTCH, CLUTCH_COUNT };
enum { REGISTRATION_SENSOR, DELIVERY_SENSOR, COMPACT_SENSOR_COUNT };
enum { PICKUP_ROLLER, TRANSPORT_ROLLER, REGISTRATION_ROLLER, DELIVERY_ROLLER, COMPACT_ROLLER_COUNT };

// The clutches' delays.
enum { ENGAGE_TIME = 20, RELEASE_TIME = 10 };

// Where the registration and delivery rollers are, and how far each sensor is before its roller.
enum { REGISTRATION_MM = 160, PATH_MM = 300, SENSOR_GAP_MM = 20 };

// Builds the printer, with some A4 in its input tray. Free it with paper_drop_Printer.
paper_Printer new_compact_printer(int sheets);

// Picks a sheet, and bows it by `bow_mm` against the braked registration roller. It returns just
// before that roller starts, or returns false if no sheet came. The motor is left running.
bool register_sheet(paper_Printer *printer, int bow_mm);

// Sees a registered sheet out, and brakes the registration roller for the next.
Outcome deliver_sheet(paper_Printer *printer);

// There's no turnover loop, so this does what a user would for the second sides: takes the stack out
// of the output tray, turns it over and puts it in the input tray.
void turn_stack_over(paper_Printer *printer);

#endif
