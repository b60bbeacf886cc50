// Steps that the page tests share.
import test_tabs { BrowserTab }

pub fn enter_delivery(
  tab: BrowserTab,
  size: Int = 4000,
  per_carton: Int = 100,
  supplier: Str = "Acme",
) {
  tab.type("Supplier", supplier)
  tab.type("Part", "Hinge")
  tab.type("Pieces in the lot", "{size}")
  tab.type("Pieces per carton", "{per_carton}")
}
