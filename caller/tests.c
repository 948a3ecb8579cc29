// Tests of the drivers, and of the library as C sees it.
#include <stdlib.h>
#include <string.h>
#include "compact.h"
#include "office.h"

#define EXPECT(condition) expect(condition, #condition, __LINE__)

static void expect(bool is_true, const char *condition, int line) {
  if (is_true) return;
  fprintf(stderr, "tests.c:%d: expected %s\n", line, condition);
  exit(1);
}

static bool is_in_tray(const paper_Printer *printer, int64_t sheet, int64_t tray) {
  paper_Place place = MUST(paper_Printer_locate(printer, sheet)).ok;
  return place.kind == paper_Place_in_tray && place.in_tray == tray;
}

static void test_a_job_is_stacked_in_order(void) {
  paper_Printer printer = new_office_printer(4);
  for (int i = 0; i < 4; i++) EXPECT(print_sheet(&printer, i % 2 == 1, NULL) == PRINTED);
  EXPECT(print_sheet(&printer, false, NULL) == NOT_FED);

  paper_StackedSheetList stack = MUST(paper_Printer_stack(&printer, OUTPUT_TRAY)).ok;
  EXPECT(stack.size == 4);
  for (int i = 0; i < 4; i++) EXPECT(stack.data[i].sheet == i && stack.data[i].is_turned_over == (i % 2 == 1));
  paper_drop_StackedSheetList(&stack);
  paper_drop_Printer(&printer);
}

static void test_a_failed_pick_can_be_tried_again(void) {
  paper_Printer printer = new_office_printer(1);
  paper_Slip slip = {.sheet = 0, .roller = PICK_ROLLER, .percent = 100, .duration = 900};
  MUST(paper_Printer_inject_slip(&printer, &slip));
  EXPECT(print_sheet(&printer, false, NULL) == NOT_FED);
  EXPECT(print_sheet(&printer, false, NULL) == PRINTED && is_in_tray(&printer, 0, OUTPUT_TRAY));
  paper_drop_Printer(&printer);
}

static void test_a_double_feed_is_noticed_and_sent_out(void) {
  paper_Printer printer = new_office_printer(3);
  MUST(paper_Printer_inject_double_feed(&printer, 0, MM(20)));
  EXPECT(print_sheet(&printer, true, NULL) == DOUBLE_FED);
  EXPECT(is_in_tray(&printer, 1, OUTPUT_TRAY) && is_in_tray(&printer, 2, INPUT_TRAY));
  paper_drop_Printer(&printer);
}

static paper_Jam only_jam(const paper_Printer *printer) {
  paper_JamList jams = paper_Printer_jams(printer);
  EXPECT(jams.size == 1);
  paper_Jam jam = jams.data[0];
  paper_drop_JamList(&jams);
  return jam;
}

// Jams a sheet at a roller, checks that printing can go on once it's cleared, and returns the jam.
static paper_Jam jam_and_recover(int roller) {
  paper_Printer printer = new_office_printer(2);
  paper_Slip slip = {.sheet = 0, .roller = roller, .percent = 50, .duration = 100};
  MUST(paper_Printer_inject_slip(&printer, &slip));
  EXPECT(print_sheet(&printer, true, NULL) != PRINTED);
  paper_Jam jam = only_jam(&printer);

  paper_NothingOrRefusal early = paper_Printer_remove_sheet(&printer, 0);
  EXPECT(early.kind == paper_NothingOrRefusal_failed && early.failed == paper_Refusal_door_closed);
  clear_jams(&printer);
  EXPECT(MUST(paper_Printer_locate(&printer, 0)).ok.kind == paper_Place_removed);
  EXPECT(print_sheet(&printer, true, NULL) == PRINTED && is_in_tray(&printer, 1, OUTPUT_TRAY));
  paper_drop_Printer(&printer);
  return jam;
}

static void test_a_slip_at_any_roller_jams_the_same_way_every_time(void) {
  for (int roller = FEED_ROLLER; roller < ROLLER_COUNT; roller++) {
    paper_Jam first = jam_and_recover(roller), second = jam_and_recover(roller);
    EXPECT(first.cause.kind == paper_Cause_crumpled && second.cause.kind == paper_Cause_crumpled);
    EXPECT(first.cause.crumpled.head_side == roller || first.cause.crumpled.tail_side == roller);
    EXPECT(first.time == second.time);
  }
}

// Prints a sheet that a roller stops moving after `delay`, and returns its jam.
static paper_Jam jam_from_slip(int roller, int delay) {
  paper_Printer printer = new_office_printer(1);
  paper_Slip slips[] = {
    {.sheet = 0, .roller = roller, .percent = 0, .duration = delay},
    {.sheet = 0, .roller = roller, .percent = 100, .duration = 1000},
  };
  for (int i = 0; i < 2; i++) MUST(paper_Printer_inject_slip(&printer, &slips[i]));
  EXPECT(print_sheet(&printer, false, NULL) == JAMMED);
  paper_Jam jam = only_jam(&printer);
  paper_drop_Printer(&printer);
  return jam;
}

static void test_a_jam_does_not_blame_the_coasting_pick_roller(void) {
  paper_Jam jam = jam_from_slip(DRUM_ROLLER, 0);
  EXPECT(jam.time == 1036 && jam.cause.kind == paper_Cause_crumpled);
  EXPECT(jam.cause.crumpled.tail_side == FEED_ROLLER && jam.cause.crumpled.head_side == DRUM_ROLLER);

  jam = jam_from_slip(FEED_ROLLER, 600);
  EXPECT(jam.time == 1136 && jam.cause.kind == paper_Cause_torn);
  EXPECT(jam.cause.torn.tail_side == FEED_ROLLER && jam.cause.torn.head_side == DRUM_ROLLER);
}

// Jams a two-sided sheet at a roller, clears it, and puts it in the output tray as it is.
static bool is_turned_over_after_jam(int roller, int64_t time) {
  paper_Printer printer = new_office_printer(1);
  paper_Slip slip = {.sheet = 0, .roller = roller, .percent = 100, .duration = 1000};
  MUST(paper_Printer_inject_slip(&printer, &slip));
  EXPECT(print_sheet(&printer, true, NULL) == JAMMED);
  paper_Jam jam = only_jam(&printer);
  EXPECT(jam.time == time && jam.cause.kind == paper_Cause_crumpled);

  clear_jams(&printer);
  MUST(paper_Printer_put_back(&printer, OUTPUT_TRAY, (paper_IntSlice){&jam.sheet, 1}, false));
  paper_StackedSheetList stack = MUST(paper_Printer_stack(&printer, OUTPUT_TRAY)).ok;
  bool is_turned_over = stack.data[0].is_turned_over;
  paper_drop_StackedSheetList(&stack);
  paper_drop_Printer(&printer);
  return is_turned_over;
}

static void test_a_cleared_sheet_is_turned_over_once_it_is_all_in_the_loop(void) {
  EXPECT(!is_turned_over_after_jam(UPPER_LOOP_ROLLER, 4411));
  EXPECT(is_turned_over_after_jam(EXIT_ROLLER, 8411));
}

static void test_mistakes_come_back_as_errors(void) {
  paper_Track track = {.length = MM(100), .ahead = {.kind = paper_Way_into, .into = 1}};
  paper_Layout layout = {.tracks = {.data = &track, .size = 1}, .door_count = 1};
  paper_PrinterOrBadLayout made = paper_Printer_new(&layout);
  EXPECT(made.kind == paper_PrinterOrBadLayout_failed && made.failed.flaw == paper_Flaw_bad_way);
  paper_Text message = paper_BadLayout_message(&made.failed);
  EXPECT(message.size > 13 && memcmp(message.data, "track 0 leads", 13) == 0);
  paper_drop_Text(&message);

  paper_Printer printer = new_office_printer(1);
  paper_NothingOrRefusal result = paper_Printer_set_motor(&printer, MAIN_MOTOR, INT64_MAX);
  EXPECT(result.kind == paper_NothingOrRefusal_failed && result.failed == paper_Refusal_bad_speed);
  paper_drop_Printer(&printer);
}

static void test_the_largest_load_runs_through_at_top_speed(void) {
  paper_Printer printer = new_office_printer(paper_max_count);
  for (int motor = 0; motor < MOTOR_COUNT; motor++) MUST(paper_Printer_set_motor(&printer, motor, paper_max_speed));
  paper_SensorChangeList changes = MUST(paper_Printer_advance(&printer, 61 * paper_max_count)).ok;
  paper_drop_SensorChangeList(&changes);

  paper_StackedSheetList stack = MUST(paper_Printer_stack(&printer, OUTPUT_TRAY)).ok;
  EXPECT(stack.size == paper_max_count);
  for (int i = 0; i < paper_max_count; i++) EXPECT(stack.data[i].sheet == i);
  paper_drop_StackedSheetList(&stack);
  paper_drop_Printer(&printer);
}

static void test_one_motor_registers_each_sheet_and_sends_it_on(void) {
  paper_Printer printer = new_compact_printer(3);
  paper_Slip slip = {.sheet = 1, .roller = PICKUP_ROLLER, .percent = 100, .duration = 100};
  MUST(paper_Printer_inject_slip(&printer, &slip));

  for (int sheet = 0; sheet < 3; sheet++) {
    EXPECT(is_in_tray(&printer, sheet, INPUT_TRAY) && register_sheet(&printer, 3));

    // The head is right at the registration roller.
    paper_Place place = MUST(paper_Printer_locate(&printer, sheet)).ok;
    EXPECT(place.kind == paper_Place_in_path && place.in_path.head.kind == paper_Spot_on_track);
    EXPECT(place.in_path.head.on_track.at == MM(160));

    EXPECT(deliver_sheet(&printer) == PRINTED && is_in_tray(&printer, sheet, OUTPUT_TRAY));
  }
  EXPECT(!register_sheet(&printer, 3));
  paper_drop_Printer(&printer);
}

static void test_a_bow_beyond_the_slack_crumples_at_the_registration_roller(void) {
  paper_Printer printer = new_compact_printer(4);

  // After the motor's ramp, the first head is seen 0.08 mm past the sensor. So its bow is 5.08 mm.
  EXPECT(register_sheet(&printer, 5) && deliver_sheet(&printer) == JAMMED);
  clear_jams(&printer);
  EXPECT(register_sheet(&printer, 5) && deliver_sheet(&printer) == PRINTED);
  EXPECT(register_sheet(&printer, 6) && deliver_sheet(&printer) == JAMMED);
  paper_Jam jam = only_jam(&printer);
  EXPECT(jam.sheet == 2 && jam.cause.kind == paper_Cause_crumpled);
  EXPECT(jam.cause.crumpled.tail_side == TRANSPORT_ROLLER && jam.cause.crumpled.head_side == REGISTRATION_ROLLER);

  clear_jams(&printer);
  EXPECT(register_sheet(&printer, 3) && deliver_sheet(&printer) == PRINTED);
  paper_drop_Printer(&printer);
}

static void test_each_second_side_goes_on_the_right_sheet(void) {
  paper_Printer printer = new_compact_printer(4);
  for (int side = 0; side < 2; side++) {
    if (side == 1) turn_stack_over(&printer);
    for (int sheet = 0; sheet < 3; sheet++) {
      EXPECT(register_sheet(&printer, 3) && deliver_sheet(&printer) == PRINTED);
    }

    paper_StackedSheetList stack = MUST(paper_Printer_stack(&printer, OUTPUT_TRAY)).ok;
    EXPECT(stack.size == 3);
    for (int i = 0; i < 3; i++) EXPECT(stack.data[i].sheet == i && stack.data[i].is_turned_over == (side == 1));
    paper_drop_StackedSheetList(&stack);
  }
  EXPECT(is_in_tray(&printer, 3, INPUT_TRAY));
  paper_drop_Printer(&printer);
}

static void test_a_pile_can_be_empty_or_larger_than_a_load(void) {
  enum { COUNT = 2 * paper_max_count };
  static int64_t pile[COUNT];
  for (int i = 0; i < COUNT; i++) pile[i] = i;

  paper_Printer printer = new_compact_printer(paper_max_count);
  MUST(paper_Printer_load(&printer, INPUT_TRAY, paper_max_count, &(paper_Paper){.length = MM(210)}));
  paper_NothingOrRefusal early = paper_Printer_put_back(&printer, OUTPUT_TRAY, (paper_IntSlice){pile, COUNT}, true);
  EXPECT(early.kind == paper_NothingOrRefusal_failed && early.failed == paper_Refusal_not_removed);

  MUST(paper_Printer_empty_tray(&printer, INPUT_TRAY));
  MUST(paper_Printer_put_back(&printer, OUTPUT_TRAY, (paper_IntSlice){pile, COUNT}, true));
  MUST(paper_Printer_put_back(&printer, OUTPUT_TRAY, (paper_IntSlice){NULL, 0}, true));

  paper_StackedSheetList stack = MUST(paper_Printer_stack(&printer, OUTPUT_TRAY)).ok;
  EXPECT(stack.size == COUNT);
  for (int i = 0; i < COUNT; i++) EXPECT(stack.data[i].sheet == COUNT - 1 - i && stack.data[i].is_turned_over);
  paper_drop_StackedSheetList(&stack);
  paper_drop_Printer(&printer);
}

int main(void) {
  test_a_job_is_stacked_in_order();
  test_a_failed_pick_can_be_tried_again();
  test_a_double_feed_is_noticed_and_sent_out();
  test_a_slip_at_any_roller_jams_the_same_way_every_time();
  test_a_jam_does_not_blame_the_coasting_pick_roller();
  test_a_cleared_sheet_is_turned_over_once_it_is_all_in_the_loop();
  test_mistakes_come_back_as_errors();
  test_the_largest_load_runs_through_at_top_speed();
  test_one_motor_registers_each_sheet_and_sends_it_on();
  test_a_bow_beyond_the_slack_crumples_at_the_registration_roller();
  test_each_second_side_goes_on_the_right_sheet();
  test_a_pile_can_be_empty_or_larger_than_a_load();
  puts("All of the C tests passed.");
}
