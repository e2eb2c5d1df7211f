// A library whose few changing variables are scattered among tables that never change.
#define SHELF(name)                                \
  int name##_sold = 1;                             \
  int name##_prices[1500] = {499, 1999};           \
  static long name##_views;                        \
  char name##_spare[6000];

SHELF(action) SHELF(puzzle) SHELF(racing) SHELF(sports) SHELF(strategy)

const char *store_name = "Example Games";  // The loader writes this pointer.

#define VISIT(name) (name##_sold++, ++name##_views + name##_prices[1400])

long browse(void) {
  return VISIT(action) + VISIT(puzzle) + VISIT(racing) + VISIT(sports) + VISIT(strategy);
}
