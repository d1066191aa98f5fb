// Ends a test program at the first condition that's false.
#pragma once

#include <cstdio>
#include <cstdlib>

#define EXPECT(condition) expect((condition), #condition, __FILE__, __LINE__)

inline void expect(bool is_true, const char *condition, const char *file, int line) {
  if (is_true) return;
  std::printf("%s:%d: failed: %s\n", file, line, condition);
  std::exit(1);
}
