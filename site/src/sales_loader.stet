// Where a controller chooses files of sales, and reads what has become of them.
import uploads
import ./sales_uploads { Outcomes }

pub view SalesLoader() {
  // The browser's file chooser covers the screen, so what comes while it's open hasn't been seen.
  var seen_before_chooser: Outcomes? = none

  fn choose(files: List<File>) {
    // An earlier file's outcome would be taken for theirs.
    sales_uploads.clear(@seen_before_chooser.take() else sales_uploads.outcomes)
    for file in files { sales_uploads.load(file) }
  }

  <uploads.DropZone class="stack" on.files={choose(value)}>
    <p class="muted">
      "A CSV file of up to 5,000 sales, whose header names ticket, train, day, to, fare and name. The day is when the train leaves, as 2027-02-27. A row replaces its ticket's earlier sale."
    </p>
    <p class="muted">
      "Put all of a train's sales for a day in one file. Claims are checked against the sales loaded so far, so a ticket that's left for a later file looks unsold."
    </p>
    <div class="row">
      <uploads.FileButton
        class="primary"
        accept=".csv,text/csv"
        multiple={false}
        on.click={@seen_before_chooser = sales_uploads.outcomes}
        on.files={choose(value)}
      >
        "Load a file"
      </uploads.FileButton>
    </div>
    <uploads.UploadList/>
    <div class="stack" role="status">
      <WaitingFiles/>
      for i, outcome in sales_uploads.outcomes.loaded key i {
        <p class="alert success">{outcome}</p>
      }
    </div>
  </uploads.DropZone>
}

view WaitingFiles() {
  ahead = sales_uploads.current else return

  for entry in sales_uploads.unsent if entry.id != ahead.id {
    <p class="muted">"{entry.name} is waiting for {ahead.name} to be sent."</p>
  }
}
