// Makes coatings, cutouts and curls from functions of a place, at the paper's resolution.
#pragma once
#include <math.h>
#include <stdlib.h>
#include "must.h"
#include "sunprint.h"

// The sheet is A4.
enum { WIDTH_MM = 210, HEIGHT_MM = 297 };

static double pixels_per_mm = 4;

typedef struct {
  int width, height;
  sunprint_U8List levels;
} Painting;

// Asks `level` for a value from 0 to 1 at each pixel, by its millimeters from the center.
static inline Painting paint(double width_mm, double height_mm, double (*level)(double x, double y)) {
  int width = lround(width_mm * pixels_per_mm), height = lround(height_mm * pixels_per_mm);
  size_t size = (size_t)width * height;
  uint8_t *data = malloc(size);
  if (!data) die("malloc");
  for (size_t i = 0; i < size; i++) {
    double x = (i % width + 0.5 - width / 2.0) / pixels_per_mm;
    double y = (i / width + 0.5 - height / 2.0) / pixels_per_mm;
    data[i] = lround(255 * fmin(fmax(level(x, y), 0), 1));
  }
  return (Painting){width, height, {data, size, 0}};
}

// Turns a distance inside an outline, in millimeters, into a smooth edge.
static inline double inside(double mm) { return fmin(fmax(mm * pixels_per_mm + 0.5, 0), 1); }

static inline sunprint_Shape shape(Painting painting) {
  return (sunprint_Shape){
      .width = painting.width,
      .height = painting.height,
      .cell_mm = 1 / pixels_per_mm,
      .opacity = painting.levels,
  };
}

// Asks `height` for the millimeters at each corner of a cutout's cells, by its place from the center.
static inline void curl(sunprint_Print *print, int64_t id, const sunprint_Shape *shape, double (*height)(double x, double y)) {
  size_t across = shape->width + 1, size = across * (shape->height + 1);
  double *heights = malloc(size * sizeof *heights);
  if (!heights) die("malloc");
  for (size_t i = 0; i < size; i++) {
    double x = (i % across - shape->width / 2.0) * shape->cell_mm;
    double y = (i / across - shape->height / 2.0) * shape->cell_mm;
    heights[i] = height(x, y);
  }
  MUST(sunprint_Print_curl_cutout(print, id, (sunprint_F64Slice){heights, size}));
  free(heights);
}
