// Chooses the weekend to replay, which can be made up or come from a file.
import browser
import icons { Icon }
import uploads
import widgets/dialog
import widgets/menus
import widgets/toasts
import ../rules/customers { Crowd }
import ../rules/weekend { Recording, Weekend, count_withdrawals }
import ../rules/withdrawal_file { decode_file, read_withdrawals, write_withdrawals }
import ../state/demand
import ../state/desk
import ../state/results
import ../words/machine_words { describe_left_out }
import ./new_names { NewNames }

fn title(chosen: Weekend) -> Text {
  match chosen {
    :invented(crowd, 1) => crowd.label
    :invented(crowd, seed) => "{crowd.label} #{seed}"
    :recorded(name, _) => name
  }
}

fn download() {
  Files.download(File([write_withdrawals(desk.machines, demand.traffic)], "withdrawals.csv"))
}

fn accept(take file: Recording) {
  count = count_withdrawals(file.traffic).with_noun("withdrawal", "withdrawals")
  toasts.show("Replayed {count} from {file.name}.", kind: :success)
  demand.use_file(file)
}

pub view WeekendMenu() {
  var is_opening = false
  var asked_about: Recording? = none

  fn close() {
    @is_opening = false
    @asked_about = none
  }

  <menus.Menu id="weekend" class="small">
    view label() {
      <Icon name={icons.calendar_days}/>
      <span class="title">{title(demand.current)}</span>
      <Icon name={icons.chevron_down}/>
    }
    for crowd in Crowd.all {
      <menus.RadioItem
        checked={demand.current is :invented(current, _) and current == crowd}
        on.click={demand.use_made_up(crowd, 1)}
      >
        {crowd.label}
      </menus.RadioItem>
    }
    if demand.last_file is some(file) {
      <menus.RadioItem
        checked={demand.current is :recorded(_, _)}
        on.click={demand.use_last_file()}
      >
        <span class="file-name">{file.name}</span>
      </menus.RadioItem>
    }
    <hr/>
    if demand.current is :invented(crowd, seed) {
      <menus.MenuItem on.click={demand.use_made_up(crowd, seed + 1)}>
        <Icon name={icons.dices}/>"Draw different customers"
      </menus.MenuItem>
    }
    <menus.MenuItem on.click={@is_opening = true}>
      <Icon name={icons.file_up}/>"Use your own withdrawals…"
    </menus.MenuItem>
  </menus.Menu>
  if @asked_about is some(file) {
    <NewNames
      file={file}
      on.accept={
        accept(file)
        close()
      }
      on.close={close()}
    />
  } else if @is_opening {
    <OpenFile on.ask={@asked_about = value} on.close={close()}/>
  }
}

view OpenFile(on.ask: Recording, on.close) {
  var problem = ""

  action open(files: List<File>) {
    restart if running

    file = files.first() else return
    name = Files.name(file)
    bytes = await Files.read_bytes(file) else {
      @problem = "{name} couldn't be read."
      return
    }

    traffic = read_withdrawals(decode_file(bytes)) catch unreadable {
      @problem = "{name} wasn't used. {unreadable.reason}"
      return
    }

    if desk.has_machines_for(traffic.map(it => it.name)) {
      accept(Recording { name, traffic })
      await on.close()
    } else {
      await on.ask(Recording { name, traffic })
    }
  }

  <dialog.Dialog aria-label="Use your own withdrawals" on.close={on.close()}>
    <h2>"Use your own withdrawals"</h2>
    <p>
      "The built-in weekends are made up. To replay a real one, give a CSV file like this, with your own machines' names. It stays in your browser."
    </p>
    <pre>"machine,day,time,amount\nMetro,Fri,07:45,350\nATM-7,Sun,12:10,1500"</pre>
    <uploads.DropZone class="empty" on.files={open(value)}>
      <uploads.FileButton
        class="primary"
        accept=".csv,text/csv"
        multiple={false}
        on.files={open(value)}
      >
        "Choose a file"
      </uploads.FileButton>
      <p>"or drop one here"</p>
    </uploads.DropZone>
    if not @problem.is_empty() { <p class="alert danger" role="alert">{@problem}</p> }
    if not results.left_out.is_empty() {
      <p class="muted download-note">
        "In a download, as in the figures, {describe_left_out(results.left_out)}."
      </p>
    }
    <footer>
      <button on.click={download()}>"Download this weekend"</button>
      <button on.click={on.close()}>"Close"</button>
    </footer>
  </dialog.Dialog>
}
