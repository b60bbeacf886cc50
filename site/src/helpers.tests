// Steps that the page tests share.
import test_tabs { BrowserTab, css, open_tab }

pub fn enter_delivery(
  tab: BrowserTab,
  size: Int = 4000,
  per_carton: Int = 100,
  supplier: Str = "Acme",
) {
  tab.type("Supplier", supplier)
  tab.type("Part", "Hinge")
  tab.type("Pieces in the lot", "{size}")
  tab.type("Pieces per carton", "{per_carton}")
}

pub fn start_sheet(size: Int = 4000, per_carton: Int = 100) -> BrowserTab {
  tab = open_tab("/")
  enter_delivery(tab, size: size, per_carton: per_carton)
  tab.click("Draw the cartons")
  tab
}

pub fn cartons(tab: BrowserTab) -> List<Text> { tab.texts(css(".carton h3")) }
