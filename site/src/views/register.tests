import test_tabs { css, open_tab }
import ../helpers { draw_lot, enter_delivery, issue_record, rows }

with test_tabs

data Exported { supplier: Text, pieces: Int, result: Text }

Exported is csv.Csv {
  supplier as "Supplier"
  pieces as "Pieces"
  result as "Result"
}

test "the register lists open and issued sheets, newest first, and downloads them" {
  tab = open_tab("/sheets")
  expect tab.is_visible("No sheets yet. Receive a delivery to start one.")
  draw_lot(tab, results: ["Rejected"])
  tab.click("Cracked")
  issue_record(tab)
  tab.click("Receive")
  enter_delivery(tab, size: 300, supplier: "Birch, Ltd")
  tab.type("Delivery note", "DN-7")
  tab.click("Draw the cartons")

  tab.click("Receive")
  expect tab.texts(css(".unfinished a")) == ["IR-0002, Hinge"]
  tab.click("Register")
  expect rows(tab, "table") == [
    "IR-0002 | Mar 1, 2027 | Birch, Ltd | Hinge | DN-7 | 300 | Normal | Open | ",
    "IR-0001 | Mar 1, 2027 | Acme | Hinge |  | 4,000 | Normal | Rejected | Tightened",
  ]

  tab.click("Download CSV")
  expect csv.decode<Exported>(tab.downloads()[0].text(), ',') == [
    Exported { supplier: "Birch, Ltd", pieces: 300, result: "Open" },
    Exported { supplier: "Acme", pieces: 4000, result: "Rejected" },
  ]

  tab.click("IR-0001")
  tab.click("Reopen to correct")
  tab.click("Register")
  expect tab.texts(css("td .badge")) == ["Open", "Reopened"]
}
