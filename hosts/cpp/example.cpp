#include <cstdio>

#include "site.hpp"

int main() {
  radar::Chooser chooser(site_settings(), /* first survey at */ 300 * radar::second);
  radar::Moment now = 0;
  radar::Position antenna = {.azimuth = 0, .elevation = 0};

  // A storm from 60° to 70°, with its top at 2°, which is growing by 25% a minute.
  chooser.report_cell(now, {.id = 1, .start = 60'00, .width = 10'00, .top = 2'00, .growth = 25});

  while (chooser.last_scan(1) == 0) {
    radar::Order order = chooser.next_order(now, antenna);
    if (order.kind != scanchooser_Order_sector) return 1;  // A real program also surveys and waits.

    auto from = radar::start_of(order.sector), to = radar::end_of(order.sector);
    std::printf("Sweep from %g° to %g° at %g°\n", from.azimuth / 100.0, to.azimuth / 100.0,
                to.elevation / 100.0);

    // Pretend that the antenna took 5 s to get there and run it.
    now += 5 * radar::second;
    antenna = {to.azimuth, to.elevation};
    chooser.finish_sweep(now, order.sector);
  }
  std::printf("Cell 1 was scanned at %d s\n", int(*chooser.last_scan(1) / radar::second));
}
