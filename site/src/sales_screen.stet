// The record of ticket sales: loading a file, each day's counts, and looking up a ticket.
import calls
import page { Files }
import router
import uploads
import extra/data_table
import ../../share/rail_time { Day }
import ../../share/tickets
import ../../share/wording
import ../../src/account
import ../../src/sales { ShownSale }
import ./layout { Field, Shell }
import ./log_screen { DayPicker }
import ./owed_count

view SalesScreen(day: Day? = none) at "/sales" in Shell {
  live me = await Server.account.me()
  live counted = await Server.sales.on_day(day)
  live columns = [
    data_table.column("train", "Train", sortable: false),
    data_table.column("sales", "Sales", sortable: false),
  ]
  live table = data_table.table(@counted.trains, it => it.train_id, @columns)

  <title>"Ticket sales"</title>
  <header>
    <hgroup>
      <h1>"Ticket sales"</h1>
      <p>"For trains leaving on {wording.full_day(@counted.day)}"</p>
    </hgroup>
    <DayPicker day={@counted.day} on.pick={router.push("/sales?day={value}")}/>
  </header>
  <data_table.Table table={@table} label="Sales" empty="No train runs on this day." cards={false}/>
  if @table.page_count > 1 { <data_table.Footer table={@table}/> }
  <div class="columns">
    <div class="card stack"><h2>"Look up a ticket"</h2><LookUpForm/></div>
    if @me.duties.has(:load_sales) { <div class="card stack"><h2>"Load sales"</h2><Loader/></div> }
  </div>
}

view LookUpForm() {
  fn look_up(typed: Text) {
    ticket = tickets.parse(typed) else fail calls.invalid(tickets.format_hint, field: "typed")
    router.push("/sales/{ticket}")
  }

  <form on.submit={look_up(form)}>
    <Field
      label="Ticket number"
      name="typed"
      required
      autocomplete="off"
      autocapitalize="characters"
    />
    <button>"Look up"</button>
  </form>
}

// This outlasts the screen, as `uploads.queue` does, since a file may finish while it's not shown.
var loaded = List<Text>()

// The page sends its mutations in turn, so files are loaded in the order that they were chosen.
action load(file: File) {
  overlap if running

  counts = await uploads.send(file, () => await Server.sales.load(file)) else return
  owed_count.refresh()
  @loaded.push(
    "Loaded {Files.name(file)}: {counts.new.with_commas()} new, {counts.changed.with_commas()} changed and {counts.unchanged.with_commas()} unchanged."
  )
}

data Outcomes { loaded_count: Int, failed: List<uploads.Entry> }

view Loader() {
  live shown = Outcomes {
    loaded_count: @loaded.size,
    failed: uploads.queue.filter(it => it.stage is :failed(_, _)),
  }

  // The browser's file chooser covers the screen, so what comes while it's open hasn't been seen.
  var before_chooser: Outcomes? = none

  // An earlier file's outcome would be taken for theirs.
  fn choose(files: List<File>) {
    seen = @before_chooser.take() else @shown
    @loaded.remove_range(0, seen.loaded_count)
    for entry in seen.failed {
      if uploads.queue.has(entry) { uploads.cancel(entry.id) }
    }

    for file in files { load(file) }
  }

  <uploads.DropZone class="stack" on.files={choose(value)}>
    <p class="muted">
      "A CSV file of up to 5,000 sales, whose header names ticket, train, day, to, fare and name. The day is when the train leaves, as 2027-02-27. A row replaces its ticket's earlier sale."
    </p>
    <p class="muted">
      "Put all of a train's sales for a day in one file. Claims are checked against the sales loaded so far, so a ticket that's left for a later file looks unsold."
    </p>
    <div class="row">
      <uploads.FileButton
        class="primary"
        accept=".csv,text/csv"
        multiple={false}
        on.click={@before_chooser = @shown}
        on.files={choose(value)}
      >
        "Load a file"
      </uploads.FileButton>
    </div>
    <uploads.UploadList/>
    <div class="stack" role="status">
      <WaitingFiles/>
      for i, outcome in @loaded key i { <p class="alert success">{outcome}</p> }
    </div>
  </uploads.DropZone>
}

view WaitingFiles() {
  live unsent = uploads.queue.filter(it => it.stage is not :failed(_, _))

  // One that's tried again keeps its place in the queue, but not its turn.
  live current = @unsent.min_by(it => it.name != uploads.sending.first()?.name)

  ahead = @current else return

  for entry in @unsent if entry.id != ahead.id {
    <p class="muted">"{entry.name} is waiting for {ahead.name} to be sent."</p>
  }
}

view TicketSalesScreen(ticket: Text) at "/sales/{ticket}" in Shell {
  live found = await Server.sales.of_ticket(ticket)

  <title>"Sales of ticket {ticket}"</title>
  <header>
    <h1>"Sales of ticket {ticket}"</h1><a class="button" href="/sales">"Look up another"</a>
  </header>
  if @found.is_empty() {
    <p class="empty">"No sale of this ticket has been loaded."</p>
  }
  <ul class="list sales">
    for i, sale in @found {
      <li>
        <SaleLines sale={sale}/>
        if i == 0 {
          <span class="badge success">"Latest"</span>
        } else {
          <span class="badge muted">"Replaced"</span>
        }
      </li>
    }
  </ul>
}

pub view SaleLines(sale: ShownSale) {
  <div class="sale">
    <p>
      <b>
        {if sale.name == "" { "No name" } else { sale.name }}
      </b>
      " · {wording.shillings(sale.fare)}"
    </p>
    <p>"{sale.train} · {wording.full_day(sale.stop.day)} · to {sale.stop.station}"</p>
    <small class="muted">"Loaded by {sale.by} · {wording.moment(sale.at)}"</small>
  </div>
}
