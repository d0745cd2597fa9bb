// What earlier versions of the page saved. The texts are those pages', and so are the figures for
// five fixed machines. rules/old_saves/README.md lists the versions.
import test_tabs { BrowserTab, css, open_blank_tab }
import ./testing/steps { machine_names, pick, show }

with test_tabs

const old_plan = `{"clauses":[{"id":1,"wish":{"at_least":[2,{"only":"fifty"}]},"places":["metro","market"],"from":50,"to":500,"stock_test":"always","is_on":true},{"id":2,"wish":{"at_least":[2,{"only":"hundred"}]},"places":[],"from":50,"to":9000,"stock_test":{"unless_low":[{"only":"hundred"},100]},"is_on":true},{"id":3,"wish":{"at_most":[1,{"only":"five_hundred"}]},"places":[],"from":50,"to":9000,"stock_test":{"only_if_low":[{"only":"five_hundred"},300]},"is_on":true}],"loads":[{"fifties":500,"hundreds":1200,"two_hundreds":1300,"five_hundreds":850},{"fifties":500,"hundreds":1100,"two_hundreds":1200,"five_hundreds":800},{"fifties":300,"hundreds":800,"two_hundreds":1700,"five_hundreds":2000},{"fifties":200,"hundreds":800,"two_hundreds":1500,"five_hundreds":1950},{"fifties":300,"hundreds":600,"two_hundreds":800,"five_hundreds":650}],"slot":20}`

test "a plan that was saved or pinned with a slot of 20 has five slots of 20" {
  set_time_limit(120s)
  tab = open_blank_tab()
  for key in ["plan", "pinned"] { tab.store(:local, key, old_plan) }
  tab.visit("/")
  figures: List<Text> = ["179", "Sat 08:57", "$162,250", "71%", "5.6"]
  expect tab.texts(css(".figure")) == figures
  expect tab.texts(css(".compared")) == figures.map(figure => "Pinned: {figure}")
  for name in ["Metro", "Market", "Factory", "Mall", "Village"] {
    show(tab, name)
    expect tab.is_visible("Its slot takes 20 notes.")
  }

  for _ in 0..2 { tab.click("Use rule 1") }
  tab.reload()
  expect tab.texts(css(".figure")) == figures
}

// The Mall's $1,000 comes first, so a file that lost its order would pay the other.
test "a file that was in use, or kept, gives the figures that it did" {
  set_time_limit(120s)
  rows = `[{"place":"metro","minute":540,"amount":500},{"place":"mall","minute":2100,"amount":1000},{"place":"mall","minute":2100,"amount":350}]`
  tab = open_blank_tab()
  tab.store(:local, "plan", `{"loads":[{"five_hundreds":1},{},{},{"fifties":1,"hundreds":10},{}]}`)
  if each(false, true) {
    tab.store(:local, "weekend", `{"recorded":["old.csv",` + rows + "]}")
  } else {
    tab.store(:local, "weekend", `{"invented":["quiet",2]}`)
    tab.store(:local, "file", `{"name":"old.csv","visits":` + rows + "}")
  }

  tab.visit("/")
  for choice in ["Quiet weekend", "old.csv"] {
    pick(tab, choice)
    tab.reload()
  }

  expect tab.texts(css(".figure")) == ["1", "Sat 11:00", "$350", "33%", "5.5"]
}

// This is from when a doubled space made another name.
const merced_plan = `{"stet_version":2,"clauses":[{"id":1,"wish":{"at_least":[2,{"only":"fifty"}]},"places":["metro","market"],"from":50,"to":500,"stock_test":"always","is_on":true},{"id":2,"wish":{"at_least":[2,{"only":"hundred"}]},"places":[],"from":50,"to":9000,"stock_test":{"unless_low":[{"only":"hundred"},100]},"is_on":true},{"id":3,"wish":{"at_most":[1,{"only":"five_hundred"}]},"places":[],"from":50,"to":9000,"stock_test":{"only_if_low":[{"only":"five_hundred"},300]},"is_on":true}],"fleet":{"machines":[{"id":1,"name":"Metro","place":"metro","load":{"fifties":500,"hundreds":1200,"two_hundreds":1300,"five_hundreds":850},"slot":40},{"id":2,"name":"Market","place":"market","load":{"fifties":500,"hundreds":1100,"two_hundreds":1200,"five_hundreds":800},"slot":40},{"id":3,"name":"Factory","place":"factory","load":{"fifties":300,"hundreds":800,"two_hundreds":1700,"five_hundreds":2000},"slot":40},{"id":4,"name":"Mall","place":"mall","load":{"fifties":200,"hundreds":800,"two_hundreds":1500,"five_hundreds":1950},"slot":40},{"id":5,"name":"Village","place":"village","load":{"fifties":300,"hundreds":600,"two_hundreds":800,"five_hundreds":650},"slot":40},{"id":6,"name":"La Merced","place":"market","load":{"fifties":500,"hundreds":1100,"two_hundreds":1200,"five_hundreds":800},"slot":40},{"id":7,"name":"La  Merced","place":"market","load":{"fifties":500,"hundreds":1100,"two_hundreds":1200,"five_hundreds":800},"slot":40}],"next_id":8}}`

// The plan is pinned, and a file is in use and kept. It has 200 withdrawals of $5,000, which go by
// turns to the plan's last two machines.
fn open_merced(sixth: Str, seventh: Str) -> BrowserTab {
  traffic = List
    .filled_by(2, turn => {
      rows = List.filled_by(100, n => `{"minute":` + "{480 + 2 * n + turn}" + `,"amount":5000}`)
      name = [sixth, seventh][turn]
      `{"stet_version":2,"name":"` + name + `","withdrawals":[` + rows.join(",") + "]}"
    })
    .join(",")

  saved = merced_plan.replace("La Merced", sixth).replace("La  Merced", seventh)
  tab = open_blank_tab()
  for key in ["plan", "pinned"] { tab.store(:local, key, saved) }
  tab.store(:local, "weekend", `{"recorded":["merced.csv",[` + traffic + "]]}")
  tab.store(:local, "file", `{"name":"merced.csv","visits":[` + traffic + "]}")
  tab.visit("/")
  tab
}

test "of two saved machines whose names now match, the first gets all the withdrawals" {
  set_time_limit(180s)
  (sixth, seventh, name) =
    each(("La Merced", "La  Merced", "La Merced"), ("\u{200b}", "\u{2060}", "(no name)"))

  tab = open_merced(sixth, seventh)
  figures: List<Text> = ["45", "Fri 10:35", "$225,000", "75%", "23.2"]
  for _ in 0..2 {
    expect tab.texts(css(".figure")) == figures
    expect tab.texts(css(".compared")) == figures.map(figure => "Pinned: {figure}")
    expect tab.count(css(".alert, .advice[role=alert]")) == 0 and tab.count(css(".rule")) == 3
    expect machine_names(tab)[5..] == [name, "{name} (2)"]
    expect tab.texts(css(".outcome"))[5..] == ["45 refused", "All paid"]

    // The next round reads what this version saves.
    for _ in 0..2 { tab.click("Use rule 1") }
    tab.reload()
  }

  tab.click(css("[role=tab]:last-child .machine-card"))
  expect tab.is_visible("Nobody uses this machine this weekend.")
}
