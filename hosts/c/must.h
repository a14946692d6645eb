// Ends the program, and says why, when a call goes wrong.
#pragma once
#include <stdio.h>
#include <stdlib.h>
#include "sunprint.h"

// Makes a call that can be refused, and ends the program if it is. Every such result has `kind` 0
// for success.
#define MUST(call)                                                   \
  ({                                                                 \
    __auto_type result = (call);                                     \
    if (result.kind != 0) refused(#call, result.failed);             \
    result;                                                          \
  })

static inline void refused(const char *call, sunprint_Problem problem) {
  sunprint_Str why = sunprint_describe(problem);
  fprintf(stderr, "%s: %.*s\n", call, (int)why.size, why.data);
  exit(1);
}

static inline void die(const char *what) {
  perror(what);
  exit(1);
}
