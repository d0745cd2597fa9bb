// What the page saved when it had five fixed machines. The texts and the figures are that page's.
import test_tabs { css, open_blank_tab }

with test_tabs

const old_plan = `{"clauses":[{"id":1,"wish":{"at_least":[2,{"only":"fifty"}]},"places":["metro","market"],"from":50,"to":500,"stock_test":"always","is_on":true},{"id":2,"wish":{"at_least":[2,{"only":"hundred"}]},"places":[],"from":50,"to":9000,"stock_test":{"unless_low":[{"only":"hundred"},100]},"is_on":true},{"id":3,"wish":{"at_most":[1,{"only":"five_hundred"}]},"places":[],"from":50,"to":9000,"stock_test":{"only_if_low":[{"only":"five_hundred"},300]},"is_on":true}],"loads":[{"fifties":500,"hundreds":1200,"two_hundreds":1300,"five_hundreds":850},{"fifties":500,"hundreds":1100,"two_hundreds":1200,"five_hundreds":800},{"fifties":300,"hundreds":800,"two_hundreds":1700,"five_hundreds":2000},{"fifties":200,"hundreds":800,"two_hundreds":1500,"five_hundreds":1950},{"fifties":300,"hundreds":600,"two_hundreds":800,"five_hundreds":650}],"slot":20}`

test "a plan that was saved or pinned with a slot of 20 has five slots of 20" {
  set_time_limit(120s)
  tab = open_blank_tab()
  for key in ["plan", "pinned"] { tab.store(:local, key, old_plan) }
  tab.visit("/")
  figures: List<Text> = ["179", "Sat 08:57", "$162,250", "71%", "5.6"]
  expect tab.texts(css(".figure")) == figures
  expect tab.texts(css(".compared")) == figures.map(figure => "Pinned: {figure}")
  for name in ["Metro", "Market", "Factory", "Mall", "Village"] {
    tab.click(css("[data-card={name}]"))
    expect tab.is_visible("Its slot takes 20 notes.")
  }

  for _ in 0..2 { tab.click("Use rule 1") }
  tab.reload()
  expect tab.texts(css(".figure")) == figures
}

// The Mall's $1,000 comes first, so a file that lost its order would pay the other.
test "a file that was in use, or kept, gives the figures that it did" {
  set_time_limit(120s)
  rows = `[{"place":"metro","minute":540,"amount":500},{"place":"mall","minute":2100,"amount":1000},{"place":"mall","minute":2100,"amount":350}]`
  tab = open_blank_tab()
  tab.store(:local, "plan", `{"loads":[{"five_hundreds":1},{},{},{"fifties":1,"hundreds":10},{}]}`)
  if each(false, true) {
    tab.store(:local, "weekend", `{"recorded":["old.csv",` + rows + "]}")
  } else {
    tab.store(:local, "weekend", `{"invented":["quiet",2]}`)
    tab.store(:local, "file", `{"name":"old.csv","visits":` + rows + "}")
  }

  tab.visit("/")
  for choice in ["Quiet weekend", "old.csv"] {
    tab.click(css("#weekend"))
    tab.click(css("[role^=menuitem]", text: choice))
    tab.reload()
  }

  expect tab.texts(css(".figure")) == ["1", "Sat 11:00", "$350", "33%", "5.5"]
}
