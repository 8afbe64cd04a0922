// The report on the past orders. It's worked out in a worker, and only while its screen is open.
import worker
import ../rules/report { Report }
import ../rules/shop { Shop }
import ./document
import ./navigation

// The shop without its carts, so that trying one doesn't start the work again.
live basis = Shop { ..document.shop, carts: [], next_id: 0 }

var worked_from: Shop? = none

// It's out of date, and mustn't be shown, unless `is_current`.
pub var latest: Frozen<Report>? = none
pub live is_current = @worked_from == @basis

task work_out {
  run while navigation.screen == :past_orders and not @is_current
  restart on @basis

  shop = copy @basis

  // If the worker's script can't be loaded, as after going offline, the page has to do the work.
  @latest = Frozen.of(await worker.run(() => Report.of(shop)) else Report.of(shop))
  @worked_from = shop
}
