// Prints a short two-sided job, in which one sheet jams and two more are fed together.
#include <inttypes.h>
#include "office.h"

static void show_jams(const paper_Printer *printer) {
  static const char *const causes[] = {
    [paper_Cause_crumpled] = "crumpled",   [paper_Cause_torn] = "tore",
    [paper_Cause_hit_wall] = "hit a wall", [paper_Cause_hit_gate] = "hit a gate",
    [paper_Cause_stranded] = "stranded",   [paper_Cause_piled_up] = "piled up",
  };
  static const char *const door_names[DOOR_COUNT] = {"feed", "front", "top", "rear"};

  paper_JamList jams = paper_Printer_jams(printer);
  for (size_t i = 0; i < jams.size; i++) {
    paper_Jam jam = jams.data[i];
    printf("Sheet %" PRId64 " %s at %" PRId64 " ms.\n", jam.sheet, causes[jam.cause.kind], jam.time);
  }
  paper_drop_JamList(&jams);

  paper_IntList doors = paper_Printer_doors_to_open(printer);
  for (size_t i = 0; i < doors.size; i++) printf("Open the %s door.\n", door_names[doors.data[i]]);
  paper_drop_IntList(&doors);
}

int main(void) {
  static const char *const outcomes[] = {"printed", "not fed", "double feed", "jam"};

  paper_Printer printer = new_office_printer(4);
  paper_Slip slip = {.sheet = 1, .roller = UPPER_LOOP_ROLLER, .percent = 40, .duration = 500};
  MUST(paper_Printer_inject_slip(&printer, &slip));
  MUST(paper_Printer_inject_double_feed(&printer, 2, MM(40)));

  for (int i = 0; i < 3; i++) {
    printf("The driver says: %s.\n", outcomes[print_sheet(&printer, true, stdout)]);
    show_jams(&printer);
    clear_jams(&printer);
  }

  paper_StackedSheetList stack = MUST(paper_Printer_stack(&printer, OUTPUT_TRAY)).ok;
  for (size_t i = 0; i < stack.size; i++) {
    printf("Sheet %" PRId64 " is in the output tray%s.\n", stack.data[i].sheet,
           stack.data[i].is_turned_over ? ", turned over" : "");
  }
  paper_drop_StackedSheetList(&stack);
  paper_drop_Printer(&printer);
}
