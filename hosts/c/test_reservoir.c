// Tests the library through its C header.
#include <stdio.h>
#include <stdlib.h>
#include <string.h>
#include "reservoir.h"

#define COUNT(array) (sizeof(array) / sizeof *(array))
#define EXPECT(condition) expect(condition, #condition, __LINE__)

static void expect(bool is_true, const char *condition, int line) {
  if (is_true) return;
  fprintf(stderr, "test_reservoir.c:%d: FAILED: %s\n", line, condition);
  exit(1);
}

// A tank that's 10 m deep, with 4 m of cold, muddy water under 4 m that's warm and clear.
static reservoir_Reservoir new_tank(void) {
  const reservoir_Contour contours[] = {{0, 1000}, {10000, 1000}};
  const reservoir_Band bands[] = {
    {.top_mm = 4000, .quality = {.millidegrees = 8000, .silt_ug_per_l = 90000, .oxygen_ug_per_l = 4000}},
    {.top_mm = 8000, .quality = {.millidegrees = 20000, .silt_ug_per_l = 2000, .oxygen_ug_per_l = 9000}},
  };
  reservoir_Setup setup = {.contours = {contours, COUNT(contours)}, .bands = {bands, COUNT(bands)}};
  reservoir_ReservoirOrRefusal made = reservoir_Reservoir_new(&setup);
  EXPECT(made.kind == reservoir_ReservoirOrRefusal_ok);
  return made.ok;
}

// The layers have to reach from the floor to the surface, and get lighter on the way.
static void expect_sound_profile(const reservoir_Reservoir *reservoir) {
  reservoir_LayerList profile = reservoir_Reservoir_profile(reservoir);
  int64_t height_mm = 0;
  for (size_t i = 0; i < profile.size; i++) {
    EXPECT(profile.data[i].bottom_mm == height_mm);
    EXPECT(i == 0 || profile.data[i].density_ug_per_l <= profile.data[i - 1].density_ug_per_l);
    height_mm = profile.data[i].top_mm;
  }
  EXPECT(height_mm == reservoir_Reservoir_surface_mm(reservoir));
  reservoir_drop_LayerList(&profile);
}

static void test_new_reservoir(void) {
  reservoir_Reservoir tank = new_tank();
  EXPECT(reservoir_Reservoir_surface_mm(&tank) == 8000);
  EXPECT(reservoir_Reservoir_litres(&tank) == 8000000);
  EXPECT(reservoir_Reservoir_silt_mg(&tank) == 368000000);
  expect_sound_profile(&tank);
  reservoir_drop_Reservoir(&tank);
}

static void test_bad_setup_is_explained(void) {
  const reservoir_Contour contours[] = {{0, 1000}, {10000, 999}};
  reservoir_Setup setup = {.contours = {contours, COUNT(contours)}};
  reservoir_ReservoirOrRefusal made = reservoir_Reservoir_new(&setup);
  EXPECT(made.kind == reservoir_ReservoirOrRefusal_failed);
  EXPECT(made.failed.input == reservoir_Input_contour_area_m2);

  const char *expected = "contour_area_m2 (item 1) is 999, but has to be from 1000 to 10000000000";
  reservoir_Text text = reservoir_explain(&made.failed);
  EXPECT(text.size == strlen(expected) && memcmp(text.data, expected, text.size) == 0);
  reservoir_drop_Text(&text);
}

static const reservoir_Weather overcast = {.air_millidegrees = 15000, .humidity_percent = 80, .cloud_percent = 100};

static void test_step_balances(void) {
  reservoir_Reservoir tank = new_tank();
  reservoir_Inflow river = {.flow_l_per_s = 90, .quality = {12000, 400000, 9000}, .distance_m = 100, .width_m = 5};
  reservoir_Release release = {.height_mm = 1000, .flow_l_per_s = 40};
  reservoir_Conditions day = {.seconds = 86400, .weather = overcast, .inflows = {&river, 1}, .releases = {&release, 1}};
  reservoir_ReportOrRefusal report = reservoir_Reservoir_step(&tank, &day);
  EXPECT(report.kind == reservoir_ReportOrRefusal_ok);

  reservoir_Budget budget = report.ok.budget;
  EXPECT(budget.river_litres == 90 * 86400 && budget.spilled_litres > 0);
  EXPECT(report.ok.deliveries.size == 1 && report.ok.deliveries.data[0].litres == 40 * 86400);
  EXPECT(reservoir_Reservoir_litres(&tank) ==
         8000000 + budget.river_litres - budget.evaporated_litres - budget.released_litres - budget.spilled_litres);
  EXPECT(reservoir_Reservoir_silt_mg(&tank) ==
         368000000 + budget.river_silt_mg - budget.released_silt_mg - budget.spilled_silt_mg - budget.settled_silt_mg);
  expect_sound_profile(&tank);
  reservoir_drop_Report(&report.ok);
  reservoir_drop_Reservoir(&tank);
}

static void test_bad_step_is_survived(void) {
  reservoir_Reservoir tank = new_tank();
  reservoir_Release releases[] = {{.height_mm = 0, .flow_l_per_s = 40}, {.height_mm = 0, .flow_l_per_s = INT64_MAX}};
  reservoir_Conditions minute = {.seconds = 60, .weather = overcast, .releases = {releases, COUNT(releases)}};
  reservoir_ReportOrRefusal report = reservoir_Reservoir_step(&tank, &minute);
  EXPECT(report.kind == reservoir_ReportOrRefusal_failed);
  EXPECT(report.failed.input == reservoir_Input_release_flow_l_per_s && report.failed.index == 1);
  EXPECT(reservoir_Reservoir_litres(&tank) == 8000000);
  reservoir_drop_Reservoir(&tank);
}

static void test_advice(void) {
  reservoir_Reservoir tank = new_tank();
  const reservoir_Gate gates[] = {{1000, 500}, {6000, 500}, {9000, 500}};
  reservoir_Request request = {
    .gates = {gates, COUNT(gates)},
    .demand_l_per_s = 440,
    .limits = {.max_silt_ug_per_l = 10000, .min_oxygen_ug_per_l = 5000, .min_millidegrees = 0, .max_millidegrees = 15000},
  };
  reservoir_AdviceOrRefusal advice = reservoir_Reservoir_advise(&tank, &request);
  EXPECT(advice.kind == reservoir_AdviceOrRefusal_ok);

  // It adds all the cold water that the silt limit allows, which isn't enough. The top gate is dry.
  const reservoir_Draw *draws = advice.ok.draws.data;
  EXPECT(draws[0].flow_l_per_s == 40 && draws[1].flow_l_per_s == 400);
  EXPECT(draws[2].flow_l_per_s == 0 && !draws[2].quality.is_some);
  EXPECT(!advice.ok.is_acceptable && advice.ok.misses.too_warm && !advice.ok.misses.too_muddy);
  EXPECT(advice.ok.clearest_gate.is_some && advice.ok.clearest_gate.value == 1);
  EXPECT(!advice.ok.is_unchanged);
  reservoir_drop_Advice(&advice.ok);
  reservoir_drop_Reservoir(&tank);
}

static void test_present_flows(void) {
  reservoir_Reservoir tank = new_tank();
  const reservoir_Gate gates[] = {{1000, 500}, {6000, 500}};
  int64_t flows[] = {1, 439};
  reservoir_Request request = {
    .gates = {gates, COUNT(gates)},
    .demand_l_per_s = 440,
    .limits = {.max_silt_ug_per_l = 10000, .max_millidegrees = 25000},
    .present = {true, {.flows_l_per_s = {flows, COUNT(flows)}, .margin_ug_per_l = 200}},
  };

  // That one L/s of mud adds 200 µg/L.
  reservoir_AdviceOrRefusal advice = reservoir_Reservoir_advise(&tank, &request);
  EXPECT(advice.kind == reservoir_AdviceOrRefusal_ok);
  EXPECT(advice.ok.is_unchanged && advice.ok.draws.data[0].flow_l_per_s == 1);
  reservoir_drop_Advice(&advice.ok);

  request.present.value.margin_ug_per_l = 199;
  advice = reservoir_Reservoir_advise(&tank, &request);
  EXPECT(advice.kind == reservoir_AdviceOrRefusal_ok);
  EXPECT(!advice.ok.is_unchanged && advice.ok.draws.data[0].flow_l_per_s == 0);
  reservoir_drop_Advice(&advice.ok);

  flows[1] = -1;
  advice = reservoir_Reservoir_advise(&tank, &request);
  EXPECT(advice.kind == reservoir_AdviceOrRefusal_failed);

  const char *expected = "present_flow_l_per_s (item 1) is -1, but has to be from 0 to 100000000";
  reservoir_Text text = reservoir_explain(&advice.failed);
  EXPECT(text.size == strlen(expected) && memcmp(text.data, expected, text.size) == 0);
  reservoir_drop_Text(&text);
  reservoir_drop_Reservoir(&tank);
}

static void test_outlook(void) {
  reservoir_Reservoir tank = new_tank();
  const reservoir_Gate gates[] = {{3900, 50}, {6000, 50}, {9000, 50}};
  reservoir_Hour hours[] = {{.weather = overcast}, {.weather = overcast}};
  const int64_t own[] = {20, 0, 5};
  const reservoir_Shift shifts[] = {
    {.demand_l_per_s = 20, .hours = {hours, 1}},
    {.demand_l_per_s = 20, .hours = {hours, 2}, .own_flows_l_per_s = {true, {own, COUNT(own)}}},
  };
  reservoir_Plan plan = {
    .gates = {gates, COUNT(gates)},
    .limits = {.max_silt_ug_per_l = 10000, .max_millidegrees = 25000},
    .shifts = {shifts, COUNT(shifts)},
  };
  reservoir_OutlookOrPlanRefusal ahead = reservoir_Reservoir_look_ahead(&tank, &plan);
  EXPECT(ahead.kind == reservoir_OutlookOrPlanRefusal_ok);

  // The first shift is given the clear water. In the second, the operator draws off the mud.
  reservoir_Outlook outlook = ahead.ok;
  EXPECT(outlook.shifts.data[0].is_acceptable && outlook.shifts.data[0].flows_l_per_s.data[1] == 20);
  EXPECT(!outlook.shifts.data[1].is_acceptable && outlook.shifts.data[1].misses.too_muddy);
  EXPECT(outlook.hours.size == 3 && outlook.hours.data[2].litres == 20 * 3600);
  EXPECT(!outlook.hours.data[2].at_gates.data[2].is_some);
  reservoir_GateOutlook lowest = outlook.gates.data[0];
  EXPECT(lowest.muddy_hour.is_some && lowest.muddy_hour.value == 0);
  EXPECT(lowest.clear_hour.is_some && lowest.clear_hour.value == 3);
  EXPECT(!outlook.gates.data[1].muddy_hour.is_some);
  EXPECT(reservoir_Reservoir_litres(&tank) == 8000000);
  reservoir_drop_Outlook(&outlook);

  hours[1].weather.humidity_percent = 101;
  ahead = reservoir_Reservoir_look_ahead(&tank, &plan);
  EXPECT(ahead.kind == reservoir_OutlookOrPlanRefusal_failed);
  EXPECT(ahead.failed.shift.value == 1 && ahead.failed.hour.value == 1);

  const char *expected = "In shifts[1].hours[1], humidity_percent (item 0) is 101, but has to be from 0 to 100";
  reservoir_Text text = reservoir_explain_plan(&ahead.failed);
  EXPECT(text.size == strlen(expected) && memcmp(text.data, expected, text.size) == 0);
  reservoir_drop_Text(&text);
  reservoir_drop_Reservoir(&tank);
}

int main(void) {
  test_new_reservoir();
  test_bad_setup_is_explained();
  test_step_balances();
  test_bad_step_is_survived();
  test_advice();
  test_present_flows();
  test_outlook();
  puts("The C tests passed.");
}
