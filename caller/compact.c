// The compact printer's paper path, and its user.
#include <stdlib.h>
#include "compact.h"

#define ON_CLUTCH(clutch) {.is_some = true, .value = (clutch)}

paper_Printer new_compact_printer(int sheets) {
  paper_Track track = {.length = MM(PATH_MM), .ahead = {.kind = paper_Way_tray, .tray = OUTPUT_TRAY}};
  paper_Roller rollers[COMPACT_ROLLER_COUNT] = {
    [PICKUP_ROLLER] = {.at = 0, .motor = ONLY_MOTOR, .clutch = ON_CLUTCH(PICK_CLUTCH),
                       .kind = {.kind = paper_RollerKind_pick, .pick = INPUT_TRAY}},
    [TRANSPORT_ROLLER] = {.at = MM(80), .motor = ONLY_MOTOR},
    [REGISTRATION_ROLLER] = {.at = MM(REGISTRATION_MM), .motor = ONLY_MOTOR, .clutch = ON_CLUTCH(REGISTRATION_CLUTCH)},
    [DELIVERY_ROLLER] = {.at = MM(PATH_MM), .motor = ONLY_MOTOR, .ratio = 1005},
  };
  paper_Sensor sensors[COMPACT_SENSOR_COUNT] = {
    [REGISTRATION_SENSOR] = {.at = MM(REGISTRATION_MM - SENSOR_GAP_MM)},
    [DELIVERY_SENSOR] = {.at = MM(PATH_MM - SENSOR_GAP_MM)},
  };
  paper_Motor motor = {.acceleration = 2};
  paper_Clutch clutch = {.engage_time = ENGAGE_TIME, .release_time = RELEASE_TIME, .kind = paper_ClutchKind_braking};
  paper_Clutch clutches[CLUTCH_COUNT] = {clutch, clutch};

  paper_Layout layout = {
    .tracks = {.data = &track, .size = 1},
    .rollers = {.data = rollers, .size = COMPACT_ROLLER_COUNT},
    .sensors = {.data = sensors, .size = COMPACT_SENSOR_COUNT},
    .motors = {.data = &motor, .size = 1},
    .clutches = {.data = clutches, .size = CLUTCH_COUNT},
    .tray_count = TRAY_COUNT,
    .door_count = 1,
  };
  return new_printer(&layout, sheets);
}

void turn_stack_over(paper_Printer *printer) {
  paper_StackedSheetList stack = MUST(paper_Printer_stack(printer, OUTPUT_TRAY)).ok;
  int64_t *pile = malloc(stack.size * sizeof *pile);
  if (!pile && stack.size > 0) abort();
  for (size_t i = 0; i < stack.size; i++) pile[i] = stack.data[i].sheet;

  MUST(paper_Printer_empty_tray(printer, OUTPUT_TRAY));
  MUST(paper_Printer_put_back(printer, INPUT_TRAY, (paper_IntSlice){pile, stack.size}, true));
  free(pile);
  paper_drop_StackedSheetList(&stack);
}
