// Each day's counts of ticket sales, with the forms that look up a ticket and load a file.
import calls
import router
import extra/data_table
import ../../share/rail_time { Day }
import ../../share/tickets
import ../../share/wording
import ../../src/account
import ../../src/sales
import ./day_picker { DayPicker }
import ./layout { Field, Shell }
import ./sales_loader { SalesLoader }

view SalesScreen(day: Day? = none) at "/sales" in Shell {
  live me = await Server.account.me()
  live counted = await Server.sales.on_day(day)
  live columns = [
    data_table.column("train", "Train", sortable: false),
    data_table.column("sales", "Sales", sortable: false),
  ]
  live table = data_table.table(@counted.trains, it => it.train_id, @columns)

  <title>"Ticket sales"</title>
  <header>
    <hgroup>
      <h1>"Ticket sales"</h1>
      <p>"For trains leaving on {wording.full_day(@counted.day)}"</p>
    </hgroup>
    <DayPicker day={@counted.day} on.pick={router.push("/sales?day={value}")}/>
  </header>
  <data_table.Table table={@table} label="Sales" empty="No train runs on this day." cards={false}/>
  if @table.page_count > 1 { <data_table.Footer table={@table}/> }
  <div class="columns">
    <div class="card stack"><h2>"Look up a ticket"</h2><LookUpForm/></div>
    if @me.duties.has(:load_sales) {
      <div class="card stack"><h2>"Load sales"</h2><SalesLoader/></div>
    }
  </div>
}

view LookUpForm() {
  fn look_up(typed: Text) {
    ticket = tickets.parse(typed) else fail calls.invalid(tickets.format_hint, field: "typed")
    router.push("/sales/{ticket}")
  }

  <form on.submit={look_up(form)}>
    <Field
      label="Ticket number"
      name="typed"
      required
      autocomplete="off"
      autocapitalize="characters"
    />
    <button>"Look up"</button>
  </form>
}
