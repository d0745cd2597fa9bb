import random
import test_tabs { BrowserTab, css, open_tab }
import ../rules/plan { Plan }
import ../testing/sample { open_sample, open_with }
import ../testing/steps { accept_file, drop_file, made_up, menu, open_file, pick }
import ../testing/values { FileRow }

with test_tabs

test "another crowd, or another draw of it, is replayed" {
  tab = open_sample()
  pick(tab, "Quiet weekend")
  expect tab.has_text(css("main"), "2,080 withdrawals in a made-up weekend")

  first_draw = tab.texts(css(".figure"))
  pick(tab, "Draw different customers")
  expect tab.texts(css("#weekend")) == ["Quiet weekend #2"]
  expect tab.texts(css(".figure")) != first_draw
}

fn weekend_and_refusals(tab: BrowserTab) -> (Text, Text) {
  (tab.texts(css("#weekend"))[0], tab.texts(css(".figure"))[0])
}

test "each new draw gets the next number and outlasts a reload, until its crowd is picked again" {
  set_time_limit(120s)
  tab = open_tab("/")
  pick(tab, "Draw different customers")
  expect weekend_and_refusals(tab) == ("Payday weekend #2", "243")
  pick(tab, "Draw different customers")
  expect weekend_and_refusals(tab) == ("Payday weekend #3", "228")
  tab.reload()
  expect weekend_and_refusals(tab) == ("Payday weekend #3", "228")
  pick(tab, "Payday weekend")
  expect weekend_and_refusals(tab) == ("Payday weekend", "201")
}

test "a bad file changes nothing, and a good one is replayed in order of time and kept" {
  tab = open_sample()
  open_file(tab, "bad.csv", "Metro,Fri,09:00,500\nMetro,Thu,09:00,500")
  expect tab.is_visible("bad.csv wasn't used. On line 3, the day has to be Fri, Sat or Sun.")
  expect tab.texts(css("#weekend")) == ["sample.csv"]

  drop_file(tab, "good.csv", "Metro,Sun,09:00,1500\nMetro,Fri,09:00,1200")
  expect tab.is_visible("Replayed 2 withdrawals from good.csv.")
  tab.reload()
  expect tab.texts(css(".figure")) == ["1", "Sun 09:00", "$1,500", "50%", "4.0"]
}

test "the weekend can be downloaded, to start a file from" {
  tab = open_sample()
  pick(tab, "Use your own withdrawals…")
  tab.click("Download this weekend")
  text = tab.downloads()[0].text()
  expect text.lines().size == 9 and text.lines()[4] == "Mall,Sat,11:00,2000"
}

test "in a file that lists the newest first, whoever came seconds earlier is paid first" {
  tab = open_sample()
  open_file(tab, "newest.csv", "Metro,Fri,09:00:50,1500\nMetro,Fri,09:00:05,1200")
  expect tab.is_visible("Replayed 2 withdrawals from newest.csv.")
  expect tab.texts(css(".figure"))[..3] == ["1", "Fri 09:00", "$1,500"]
}

test "her file outlasts a made-up weekend, a reload and a bad file, until the next is accepted" {
  set_time_limit(180s)
  tab = open_tab("/")
  expect menu(tab) == (made_up, ["Payday weekend"])
  open_file(tab, "real.csv", "Metro,Fri,09:00,500\nMall,Sat,11:00,1000")
  expect tab.is_visible("Replayed 2 withdrawals from real.csv.")
  expect tab.texts(css(".figure")) == ["0", "Never", "$0", "100%", "5.0"]

  pick(tab, "Quiet weekend")
  expect tab.has_text(css("main"), "2,080 withdrawals in a made-up weekend")
  pick(tab, "Draw different customers")
  tab.reload()
  pick(tab, "real.csv")
  expect tab.has_text(css("main"), "2 withdrawals in a recorded weekend")
  expect tab.texts(css(".figure")) == ["0", "Never", "$0", "100%", "5.0"]
  expect menu(tab) == (made_up + ["real.csv"], ["real.csv"])

  pick(tab, "Payday weekend")
  open_file(tab, "bad.csv", "Metro,Thu,09:00,500")
  expect tab.is_visible("bad.csv wasn't used. On line 2, the day has to be Fri, Sat or Sun.")
  tab.click("Close")
  expect menu(tab) == (made_up + ["real.csv"], ["Payday weekend"])

  open_file(tab, "next.csv", "Village,Sun,12:10,1500")
  expect tab.is_visible("Replayed 1 withdrawal from next.csv.")
  expect menu(tab) == (made_up + ["next.csv"], ["next.csv"])
}

// Goes back to the file, and reads its withdrawals from a download.
fn expect_replays(tab: BrowserTab, name: Str, rows: Str) {
  pick(tab, name)
  pick(tab, "Use your own withdrawals…")
  tab.click("Download this weekend")
  tab.click("Close")
  downloads = tab.downloads()
  expect downloads[downloads.size - 1].text().lines()[1..] == rows.lines()
}

// This has the file only as the weekend in use, as the page's earlier versions saved it.
fn open_with_old_file() -> BrowserTab {
  open_with(Plan {}, [900, 300].map(amount => FileRow { machine: "Metro", minute: 0, amount }))
}

const old_rows = "Metro,Fri,00:00,900\nMetro,Fri,00:00,300"

type Step = crowd | good_file | bad_file | go_back | reload

test "whatever is done in either tab, the menu has the last file that was accepted" {
  set_time_limit(180s)
  var rng = random.new(each(0..3))
  tabs = [open_with_old_file(), open_tab("/")]
  var name = "sample.csv", rows = Text(old_rows), in_use = "sample.csv"
  var steps = Step.all[..] + Step.all + [Step.crowd, :crowd]
  rng.shuffle(edit steps)
  for n, step in steps {
    tab = tabs[rng.below(2)]
    match step {
      :crowd => {
        in_use = made_up[rng.below(3)]
        pick(tab, in_use)
        if rng.chance(0.3) { pick(tab, "Draw different customers") }
      }
      :good_file => {
        name = if rng.chance(0.5) { name } else { "{n}.csv" }
        rows = "Mall,Sat,11:00,{n + 2}00\nMall,Sat,11:00,50"
        accept_file(tab, name, rows)
        in_use = name
      }
      :bad_file => {
        open_file(tab, "bad.csv", "Metro,Thu,09:00,500")
        tab.click("Close")
      }
      :go_back => {
        expect_replays(tab, name, rows)
        in_use = name
      }
      :reload => tab.reload()
    }

    expect menu(tabs[rng.below(2)]) == (made_up + [name], [in_use])
  }

  expect_replays(tabs[0], name, rows)
}

test "a tab that hasn't heard of a newer file doesn't put the older one back" {
  set_time_limit(180s)
  tab = open_with_old_file()
  other = open_tab("/", browser: "other")
  accept_file(other, "new.csv", "Mall,Sat,11:00,50")
  if each(false, true) { pick(other, "Quiet weekend") }
  for key in other.stored_keys(:local) {
    tab.store(:local, key, other.stored(:local, key), is_heard: false)
  }

  pick(tab, each("Quiet weekend", "sample.csv"))
  tab.reload()
  expect_replays(tab, "new.csv", "Mall,Sat,11:00,50")
}

test "while storage is full, she can look at a made-up weekend and still has her file" {
  set_time_limit(120s)
  tab = open_with_old_file()
  tab.set_storage_full(true)
  pick(tab, "Quiet weekend")
  expect tab.has_text(css("body"), "Your changes couldn't be saved")
  expect menu(tab) == (made_up + ["sample.csv"], ["Quiet weekend"])

  if each(false, true) { tab.reload() }
  expect_replays(tab, "sample.csv", old_rows)
}

test "a file that's opened while storage is full is kept until a reload" {
  set_time_limit(120s)
  tab = open_with_old_file()
  tab.set_storage_full(true)
  accept_file(tab, "new.csv", "Mall,Sat,11:00,50")
  pick(tab, "Quiet weekend")
  expect_replays(tab, "new.csv", "Mall,Sat,11:00,50")
  tab.reload()
  expect_replays(tab, "sample.csv", old_rows)
}

// A made-up weekend would fit here, unlike in storage that's full. Saving it would lose the file.
test "with room for one copy of her file, a made-up weekend is shown but not saved over it" {
  set_time_limit(120s)
  tab = open_tab("/")
  tab.store(:local, "other", "x".repeat(5_233_000))
  accept_file(tab, "w.csv", "Mall,Fri,09:00,500\n".repeat(200))
  expect tab.stored(:local, "weekend") is not none and tab.stored(:local, "file") is none

  pick(tab, "Quiet weekend")
  expect tab.texts(css(".figure")) == ["52", "Sat 18:05", "$39,700", "88%", "5.2"]
  expect tab.has_text(css("body"), "Your changes couldn't be saved")

  tab.reload()
  expect tab.texts(css("#weekend")) == ["w.csv"]
  expect tab.texts(css(".figure")) == ["0", "Never", "$0", "100%", "4.0"]
}

test "a kept file that's damaged is reported until another takes its place" {
  set_time_limit(120s)
  notice = "Your kept file couldn't be read. Open it again to replace it."
  tab = open_sample()
  pick(tab, "Quiet weekend")
  tab.store(:local, "file", `{"name":"sample.csv"`)
  tab.reload()
  pick(tab, "Payday weekend")
  expect tab.is_visible(notice) and menu(tab) == (made_up, ["Payday weekend"])

  accept_file(tab, "new.csv", "Mall,Sat,11:00,50")
  expect not tab.is_visible(notice)
}

test "the largest file fits in storage, both in use and kept" {
  set_time_limit(180s)
  rows = List.filled_by(20_000, n => "Village,Sun,23:59,{9000 - n % 170 * 50}").join("\n")
  tab = open_sample()
  accept_file(tab, "largest.csv", rows)
  pick(tab, "Quiet weekend")
  tab.reload()
  expect tab.texts(css("#weekend")) == ["Quiet weekend"]
  expect_replays(tab, "largest.csv", rows)
  expect not tab.has_text(css("body"), "couldn't be saved")
}
