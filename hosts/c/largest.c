// Runs the largest inputs that the library accepts: the deepest and fullest basin with a contour and
// a band for every millimetre, the greatest and muddiest flood, and the most gates. Given a
// shift's length in hours, it also times a fortnight's outlook whose limits can't be kept.
#include <stdio.h>
#include <stdlib.h>
#include <time.h>
#include "reservoir.h"

enum { DEPTH_MM = 400000, GATES = 64, RIVERS = 20, HOURS = 336, MOST_L_PER_S = 100000000, MOST_SILT = 100000000 };

static void expect(bool is_true, const char *what) {
  if (is_true) return;
  fprintf(stderr, "FAILED: %s\n", what);
  exit(1);
}

static reservoir_Contour contours[DEPTH_MM + 1];
static reservoir_Band bands[DEPTH_MM];

static reservoir_Reservoir fill(void) {
  for (int64_t mm = 0; mm <= DEPTH_MM; mm++) contours[mm] = (reservoir_Contour){mm, mm * 1000};
  for (int64_t mm = 0; mm < DEPTH_MM; mm++) {
    bands[mm] = (reservoir_Band){mm + 1, {4000 + mm * mm / 5000000, MOST_SILT - mm, mm * 37 % 12000}};
  }
  reservoir_Setup setup = {{contours, DEPTH_MM + 1}, {bands, DEPTH_MM}, {300, 1000}};
  reservoir_ReservoirOrRefusal made = reservoir_Reservoir_new(&setup);
  expect(made.kind == reservoir_ReservoirOrRefusal_ok, "the basin is accepted");
  expect(reservoir_Reservoir_litres(&made.ok) == 80000000000000, "it holds 80 cubic kilometres");
  return made.ok;
}

static void advise(const reservoir_Reservoir *reservoir) {
  reservoir_Gate gates[GATES];
  for (int i = 0; i < GATES; i++) gates[i] = (reservoir_Gate){i * (DEPTH_MM / GATES), MOST_L_PER_S / 20};
  reservoir_Request request = {.gates = {gates, GATES}, .demand_l_per_s = MOST_L_PER_S, .limits = {MOST_SILT, 5000, 9000, 9100}};
  reservoir_AdviceOrRefusal advice = reservoir_Reservoir_advise(reservoir, &request);
  expect(advice.kind == reservoir_AdviceOrRefusal_ok && advice.ok.is_acceptable, "a blend is found");
  reservoir_drop_Advice(&advice.ok);

  request.limits.max_silt_ug_per_l = 0;
  advice = reservoir_Reservoir_advise(reservoir, &request);
  expect(advice.kind == reservoir_AdviceOrRefusal_ok && advice.ok.misses.too_muddy, "every blend is too muddy");
  reservoir_Misses misses = advice.ok.misses;
  expect(!misses.too_little_oxygen && !misses.too_cold && !misses.too_warm, "the other limits are still kept");
  reservoir_drop_Advice(&advice.ok);
}

static void advise_with_present_flows(const reservoir_Reservoir *reservoir, int64_t flow_l_per_s, bool is_kept) {
  reservoir_Gate gates[GATES];
  int64_t flows[GATES];
  for (int i = 0; i < GATES; i++) {
    gates[i] = (reservoir_Gate){i * (DEPTH_MM / GATES), MOST_L_PER_S};
    flows[i] = flow_l_per_s;
  }
  reservoir_Request request = {{gates, GATES}, MOST_L_PER_S, {0, 0, 0, 40000}, {true, {{flows, GATES}, MOST_SILT}}};
  reservoir_AdviceOrRefusal advice = reservoir_Reservoir_advise(reservoir, &request);
  expect(advice.kind == reservoir_AdviceOrRefusal_ok && advice.ok.is_unchanged == is_kept, "the present flows are judged");
  reservoir_drop_Advice(&advice.ok);
}

static reservoir_Inflow rivers[RIVERS];

static void flood_for_a_day(reservoir_Reservoir *reservoir) {
  reservoir_Release releases[GATES];
  for (int i = 0; i < GATES; i++) releases[i] = (reservoir_Release){i * (DEPTH_MM / GATES), MOST_L_PER_S / 100};
  reservoir_Conditions day = {86400, {20000, 50, 50, 2000, 100000, 300000}, {rivers, RIVERS}, {releases, GATES}};
  reservoir_ReportOrRefusal report = reservoir_Reservoir_step(reservoir, &day);
  expect(report.kind == reservoir_ReportOrRefusal_ok, "the flood is accepted");
  expect(reservoir_Reservoir_surface_mm(reservoir) == DEPTH_MM, "the basin stays full");
  reservoir_drop_Report(&report.ok);
}

// Any gate could supply the demand alone, so a search has to try each.
static void look_ahead(const reservoir_Reservoir *reservoir, int shift_hours, reservoir_Limits limits, bool can_be_kept) {
  reservoir_Gate gates[GATES];
  reservoir_Hour hours[HOURS];
  reservoir_Shift shifts[HOURS];
  for (int i = 0; i < GATES; i++) gates[i] = (reservoir_Gate){i * (DEPTH_MM / GATES), MOST_L_PER_S};
  for (int i = 0; i < HOURS; i++) {
    hours[i] = (reservoir_Hour){.weather = {20000, 50, 50, 500, 3000, 0}, .inflows = {rivers, RIVERS}};
    shifts[i] = (reservoir_Shift){.demand_l_per_s = MOST_L_PER_S, .hours = {hours, shift_hours}};
  }
  reservoir_Plan plan = {{gates, GATES}, limits, {shifts, HOURS / shift_hours}};
  clock_t start = clock();
  reservoir_OutlookOrPlanRefusal outlook = reservoir_Reservoir_look_ahead(reservoir, &plan);
  printf("An outlook in shifts of %d hours took %.0f s.\n", shift_hours, (double)(clock() - start) / CLOCKS_PER_SEC);
  expect(outlook.kind == reservoir_OutlookOrPlanRefusal_ok && outlook.ok.hours.size == HOURS, "a fortnight is run");
  expect(outlook.ok.shifts.data[0].is_acceptable == can_be_kept, "the first shift is judged");
  expect(outlook.ok.hours.data[HOURS - 1].litres == 3600LL * MOST_L_PER_S, "the demand is supplied");
  reservoir_drop_Outlook(&outlook.ok);
}

int main(int argc, char **argv) {
  for (int i = 0; i < RIVERS; i++) rivers[i] = (reservoir_Inflow){MOST_L_PER_S / RIVERS, {i * 2000, MOST_SILT, 9000}, 1000000, 1000};
  reservoir_Reservoir reservoir = fill();
  advise(&reservoir);
  advise_with_present_flows(&reservoir, MOST_L_PER_S / GATES, true);
  advise_with_present_flows(&reservoir, MOST_L_PER_S, false);
  if (argc > 1) look_ahead(&reservoir, atoi(argv[1]), (reservoir_Limits){0, 5000, 9000, 9100}, false);
  else look_ahead(&reservoir, 12, (reservoir_Limits){MOST_SILT, 0, 0, 40000}, true);
  for (int day = 0; day < 3; day++) flood_for_a_day(&reservoir);
  reservoir_drop_Reservoir(&reservoir);
  puts("The largest inputs passed.");
}
