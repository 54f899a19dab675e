// Tests the library through its C header.
#include <stdio.h>
#include <stdlib.h>
#include <string.h>
#include "reservoir.h"

#define COUNT(array) (sizeof(array) / sizeof *(array))
#define EXPECT(condition) expect(condition, #condition, __LINE__)

static void expect(bool is_true, const char *condition, int line) {
  if (is_true) return;
  fprintf(stderr, "test_reservoir.c:%d: FAILED: %s\n", line, condition);
  exit(1);
}

// A tank that's 10 m deep, with 4 m of cold, muddy water under 4 m that's warm and clear.
static reservoir_Reservoir new_tank(void) {
  const reservoir_Contour contours[] = {{0, 1000}, {10000, 1000}};
  const reservoir_Band bands[] = {
    {.top_mm = 4000, .quality = {.millidegrees = 8000, .silt_ug_per_l = 90000, .oxygen_ug_per_l = 4000}},
    {.top_mm = 8000, .quality = {.millidegrees = 20000, .silt_ug_per_l = 2000, .oxygen_ug_per_l = 9000}},
  };
  reservoir_Setup setup = {.contours = {contours, COUNT(contours)}, .bands = {bands, COUNT(bands)}};
  reservoir_ReservoirOrRefusal made = reservoir_Reservoir_new(&setup);
  EXPECT(made.kind == reservoir_ReservoirOrRefusal_ok);
  return made.ok;
}

// The layers have to reach from the floor to the surface, and get lighter on the way.
static void expect_sound_profile(const reservoir_Reservoir *reservoir) {
  reservoir_LayerList profile = reservoir_Reservoir_profile(reservoir);
  int64_t height_mm = 0;
  for (size_t i = 0; i < profile.size; i++) {
    EXPECT(profile.data[i].bottom_mm == height_mm);
    EXPECT(i == 0 || profile.data[i].density_ug_per_l <= profile.data[i - 1].density_ug_per_l);
    height_mm = profile.data[i].top_mm;
  }
  EXPECT(height_mm == reservoir_Reservoir_surface_mm(reservoir));
  reservoir_drop_LayerList(&profile);
}

static void test_new_reservoir(void) {
  reservoir_Reservoir tank = new_tank();
  EXPECT(reservoir_Reservoir_surface_mm(&tank) == 8000);
  EXPECT(reservoir_Reservoir_litres(&tank) == 8000000);
  EXPECT(reservoir_Reservoir_silt_mg(&tank) == 368000000);
  expect_sound_profile(&tank);
  reservoir_drop_Reservoir(&tank);
}

static void test_bad_setup_is_explained(void) {
  const reservoir_Contour contours[] = {{0, 1000}, {10000, 999}};
  reservoir_Setup setup = {.contours = {contours, COUNT(contours)}};
  reservoir_ReservoirOrRefusal made = reservoir_Reservoir_new(&setup);
  EXPECT(made.kind == reservoir_ReservoirOrRefusal_failed);
  EXPECT(made.failed.input == reservoir_Input_contour_area_m2);

  const char *expected = "contour_area_m2 (item 1) is 999, but has to be from 1000 to 10000000000";
  reservoir_Text text = reservoir_explain(&made.failed);
  EXPECT(text.size == strlen(expected) && memcmp(text.data, expected, text.size) == 0);
  reservoir_drop_Text(&text);
}

int main(void) {
  test_new_reservoir();
  test_bad_setup_is_explained();
  puts("The C tests passed.");
}
