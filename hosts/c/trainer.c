// A small stand-in for the control room's trainer. It runs one year, with a muddy flood in July, and
// sets the gates every hour as the library suggests. As the flood begins, it looks a week ahead.
#include <math.h>
#include <stdio.h>
#include <stdlib.h>
#include "reservoir.h"

#define COUNT(array) (sizeof(array) / sizeof *(array))

enum { CREST_MM = 50000, DEMAND_L_PER_S = 3000, FLOOD_DAY = 190, CHART_WIDTH = 25 };
enum { SHIFT_HOURS = 12, OUTLOOK_SHIFTS = 14, OUTLOOK_HOURS = OUTLOOK_SHIFTS * SHIFT_HOURS };

static const reservoir_Contour contours[] = {
  {.height_mm = 0, .area_m2 = 0},
  {.height_mm = 10000, .area_m2 = 600000},
  {.height_mm = 30000, .area_m2 = 3000000},
  {.height_mm = CREST_MM, .area_m2 = 6600000},
};

static const reservoir_Gate gates[] = {
  {.height_mm = 12000, .capacity_l_per_s = 3000},
  {.height_mm = 24000, .capacity_l_per_s = 3000},
  {.height_mm = 35000, .capacity_l_per_s = 3000},
  {.height_mm = 44000, .capacity_l_per_s = 3000},
};

static const reservoir_Limits limits = {
  .max_silt_ug_per_l = 10000,
  .min_oxygen_ug_per_l = 5000,
  .min_millidegrees = 2000,
  .max_millidegrees = 18000,
};

static void stop(reservoir_Text text) {
  fprintf(stderr, "Refused: %.*s\n", (int)text.size, text.data);
  exit(1);
}

// Goes from -1 in midwinter to 1 in midsummer, for something that lags the sun by some days.
static double season(int hour, int lag_days) { return -cos(2 * M_PI * (hour / 24.0 + 10 - lag_days) / 365); }

static bool is_flood(int hour) { return hour / 24 == FLOOD_DAY; }

static reservoir_Weather weather_at(int hour) {
  double daylight = fmax(-cos(2 * M_PI * (hour % 24) / 24), 0);
  return (reservoir_Weather){
    .air_millidegrees = lround(10000 + 10000 * season(hour, 25) + 4000 * daylight),
    .humidity_percent = is_flood(hour) ? 100 : 75,
    .cloud_percent = is_flood(hour) ? 100 : 55,
    .sunlight_w_per_m2 = lround(daylight * (is_flood(hour) ? 100 : 480 + 320 * season(hour, 0))),
    .wind_mm_per_s = is_flood(hour) ? 8000 : lround(3200 - 600 * season(hour, 0) + 1500 * sin(hour / 17.0)),
    .rain_um_per_hour = is_flood(hour) ? 4000 : 0,
  };
}

static reservoir_Inflow river_at(int hour) {
  return (reservoir_Inflow){
    .flow_l_per_s = is_flood(hour) ? 120000 : lround(2900 - 1500 * season(hour, 45)),
    .quality = {
      .millidegrees = is_flood(hour) ? 11000 : lround(9500 + 6500 * season(hour, 25)),
      .silt_ug_per_l = is_flood(hour) ? 700000 : 15000,
      .oxygen_ug_per_l = 10000,
    },
    .distance_m = 25000,
    .width_m = 300,
  };
}

// Draws the water from the floor, on the left, up to the crest.
static void print_charts(const reservoir_Reservoir *reservoir) {
  char warmth[CHART_WIDTH + 1] = {0}, silt[CHART_WIDTH + 1] = {0};
  for (int i = 0; i < CHART_WIDTH; i++) {
    int64_t height_mm = (2 * i + 1) * CREST_MM / (2 * CHART_WIDTH);
    reservoir_QualityOrNone water = reservoir_Reservoir_quality_at(reservoir, height_mm);
    warmth[i] = silt[i] = ' ';
    if (!water.is_some) continue;
    warmth[i] = "0123456789"[(int)fmin(water.value.millidegrees / 3000, 9)];
    silt[i] = ".:+*#"[(int)fmin(log(1 + water.value.silt_ug_per_l / 2000.0) / log(3), 4)];
  }
  printf("|%s|%s|", warmth, silt);
}

static void print_misses(reservoir_Misses misses) {
  if (misses.too_little_water) printf(" SHORT");
  if (misses.too_muddy) printf(" MUDDY");
  if (misses.too_little_oxygen) printf(" LOW OXYGEN");
  if (misses.too_cold) printf(" COLD");
  if (misses.too_warm) printf(" WARM");
}

static void print_day(int day, const reservoir_Reservoir *reservoir, const reservoir_Advice *advice) {
  printf("%3d ", day);
  print_charts(reservoir);
  reservoir_QualityOrNone deep = reservoir_Reservoir_quality_at(reservoir, 3000);
  printf(" %4.1f ", deep.is_some ? deep.value.oxygen_ug_per_l / 1000.0 : NAN);
  for (size_t i = 0; i < advice->draws.size; i++) {
    const reservoir_Draw *draw = &advice->draws.data[i];
    if (draw->quality.is_some) printf(" %4d", (int)draw->flow_l_per_s);
    else printf("  dry");
  }
  printf(" %5.1f", advice->quality.is_some ? advice->quality.value.silt_ug_per_l / 1000.0 : NAN);
  print_misses(advice->misses);
  printf("\n");
}

// Announces the first muddy water that will reach the dam.
static void print_approaching_mud(const reservoir_Reservoir *reservoir) {
  reservoir_ApproachList approaches = reservoir_Reservoir_approaches(reservoir);
  for (size_t i = 0; i < approaches.size; i++) {
    const reservoir_Approach *approach = &approaches.data[i];
    if (approach->quality.silt_ug_per_l < 10 * limits.max_silt_ug_per_l) continue;
    printf("    Mud is on its way at %.0f m, and will reach the dam in %.0f hours.\n",
           approach->height_mm / 1000.0, approach->seconds_to_dam / 3600.0);
    break;
  }
  reservoir_drop_ApproachList(&approaches);
}

// Prints a shift's flows, and the muddiest and warmest that its blend gets.
static void print_shift(const reservoir_Outlook *outlook, int at) {
  const reservoir_ShiftOutlook *shift = &outlook->shifts.data[at];
  int first = at * SHIFT_HOURS;
  double silt = NAN, celsius = NAN;
  for (int i = first; i < first + SHIFT_HOURS; i++) {
    reservoir_QualityOrNone blend = outlook->hours.data[i].quality;
    if (!blend.is_some) continue;
    silt = fmax(silt, blend.value.silt_ug_per_l / 1000.0);
    celsius = fmax(celsius, blend.value.millidegrees / 1000.0);
  }
  printf("    > %3d to %3d ", first + 1, first + SHIFT_HOURS);
  for (size_t i = 0; i < COUNT(gates); i++) printf(" %4d", (int)shift->flows_l_per_s.data[i]);
  printf(" %6.1f %5.1f ", silt, celsius);
  if (shift->is_acceptable) printf(" acceptable");
  print_misses(shift->misses);
  printf("\n");
}

static void print_mud_at_gate(reservoir_Gate gate, reservoir_GateOutlook mud) {
  printf("    > The %.0f m gate ", gate.height_mm / 1000.0);
  if (!mud.muddy_hour.is_some) printf("doesn't get muddy.\n");
  else if (!mud.clear_hour.is_some) printf("is muddy from hour %d, and doesn't clear.\n", (int)mud.muddy_hour.value);
  else printf("is muddy from hour %d, and clear again at hour %d.\n", (int)mud.muddy_hour.value, (int)mud.clear_hour.value);
}

// Looks ahead from the start of this hour, with a perfect forecast.
static void print_outlook(const reservoir_Reservoir *reservoir, int now) {
  reservoir_Inflow rivers[OUTLOOK_HOURS];
  reservoir_Hour hours[OUTLOOK_HOURS];
  reservoir_Shift shifts[OUTLOOK_SHIFTS];
  for (int i = 0; i < OUTLOOK_HOURS; i++) {
    rivers[i] = river_at(now + i);
    hours[i] = (reservoir_Hour){.weather = weather_at(now + i), .inflows = {&rivers[i], 1}};
  }
  for (int i = 0; i < OUTLOOK_SHIFTS; i++) {
    shifts[i] = (reservoir_Shift){.demand_l_per_s = DEMAND_L_PER_S, .hours = {&hours[i * SHIFT_HOURS], SHIFT_HOURS}};
  }
  reservoir_Plan plan = {.gates = {gates, COUNT(gates)}, .limits = limits, .shifts = {shifts, COUNT(shifts)}};
  reservoir_OutlookOrPlanRefusal outlook = reservoir_Reservoir_look_ahead(reservoir, &plan);
  if (outlook.kind == reservoir_OutlookOrPlanRefusal_failed) stop(reservoir_explain_plan(&outlook.failed));

  printf("    > Day %d: the outlook for a week, with the gates set every %d hours.\n", now / 24, SHIFT_HOURS);
  puts("    >             L/s from the gate at    At worst");
  puts("    >      Hours   12m  24m  35m  44m   mg/L     C");
  for (int i = 0; i < OUTLOOK_SHIFTS; i++) print_shift(&outlook.ok, i);
  for (size_t i = 0; i < COUNT(gates); i++) print_mud_at_gate(gates[i], outlook.ok.gates.data[i]);
  reservoir_drop_Outlook(&outlook.ok);
}

static void run_hour(reservoir_Reservoir *reservoir, int hour) {
  if (is_flood(hour) && !is_flood(hour - 1)) print_outlook(reservoir, hour);

  int day = hour / 24;
  reservoir_Request request = {.gates = {gates, COUNT(gates)}, .demand_l_per_s = DEMAND_L_PER_S, .limits = limits};
  reservoir_AdviceOrRefusal advice = reservoir_Reservoir_advise(reservoir, &request);
  if (advice.kind == reservoir_AdviceOrRefusal_failed) stop(reservoir_explain(&advice.failed));

  bool is_eventful = FLOOD_DAY <= day && day < FLOOD_DAY + 7;
  if (hour % 24 == 6 && (day % 14 == 0 || is_eventful)) print_day(day, reservoir, &advice.ok);

  reservoir_Release releases[COUNT(gates)];
  for (size_t i = 0; i < COUNT(gates); i++) {
    releases[i] = (reservoir_Release){.height_mm = gates[i].height_mm, .flow_l_per_s = advice.ok.draws.data[i].flow_l_per_s};
  }
  reservoir_drop_Advice(&advice.ok);

  reservoir_Inflow river = river_at(hour);
  reservoir_Conditions conditions = {
    .seconds = 3600,
    .weather = weather_at(hour),
    .inflows = {&river, 1},
    .releases = {releases, COUNT(releases)},
  };
  reservoir_Layering was = reservoir_Reservoir_layering(reservoir);
  reservoir_ReportOrRefusal report = reservoir_Reservoir_step(reservoir, &conditions);
  if (report.kind == reservoir_ReportOrRefusal_failed) stop(reservoir_explain(&report.failed));

  reservoir_Layering now = reservoir_Reservoir_layering(reservoir);
  if (now != was && now == reservoir_Layering_layered) printf("    Day %d: the layers are firm.\n", day);
  if (now != was && now == reservoir_Layering_overturn_near) printf("    Day %d: a strong wind could overturn the layers.\n", day);
  if (report.ok.overturned) printf("    Day %d: the reservoir has overturned.\n", day);
  if (is_flood(hour) && !is_flood(hour - 1)) print_approaching_mud(reservoir);
  reservoir_drop_Report(&report.ok);
}

int main(void) {
  reservoir_Band winter = {.top_mm = 46000, .quality = {.millidegrees = 5000, .silt_ug_per_l = 3000, .oxygen_ug_per_l = 11500}};
  reservoir_Setup setup = {
    .contours = {contours, COUNT(contours)},
    .bands = {&winter, 1},
    .sediment = {.settling_mm_per_day = 150, .bed_oxygen_mg_per_m2_day = 900},
  };
  reservoir_ReservoirOrRefusal made = reservoir_Reservoir_new(&setup);
  if (made.kind == reservoir_ReservoirOrRefusal_failed) stop(reservoir_explain(&made.failed));

  puts("    Warmth, in steps of 3 C   Silt, .:+*# from clear     Deep  L/s from the gate at  Silt");
  puts("Day |floor               crest|floor               crest|   O2   12m  24m  35m  44m  mg/L");
  for (int hour = 0; hour < 365 * 24; hour++) run_hour(&made.ok, hour);
  reservoir_drop_Reservoir(&made.ok);
}
