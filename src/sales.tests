import calls { Seen }
import tasks
import test_tabs { BrowserTab, becomes_true, css }
import server/scenarios { TestClient, kill, start, wait }
import ../share/rail_time { date }
import ../share/timetable { Timetable, night_train }
import ./account { joined, signed_in }
import ./main { play }
import ./railway { choose_file, clerk, column, controller, loading, open_railway, saturday }
import ./sales_file { file_of, header, sample_rows }

fn sales_on(staff: TestClient, day: Str) -> List<Text> {
  staff.send(Server.sales.on_day(date(day))).trains.map(it => "{it.train}: {it.sales}")
}

fn history_of(staff: TestClient, ticket: Str) -> List<Text> {
  staff.send(Server.sales.of_ticket(ticket)).map(it => "{it.train} at {it.fare}, by {it.by}")
}

test "a file with bad rows saves nothing, and a good one is counted each time it's loaded"
    with scenarios {
  play(() => {
    otieno = open_railway().controller
    var bad = sample_rows + [Text("KR 1001,N2,2027-02-27,Voi,700,Amina Hassan")]
    (bad[1], bad[2]) = (bad[1].replace("1500", "0"), bad[2].replace("Nairobi", "Kisumu"))
    expect otieno.send(loading(file_of(bad))) fails e
      and e.message.lines() == [
        "Nothing was loaded.",
        `Line 3: "0" isn't a fare from 1 to 100,000, in whole shillings.`,
        `Line 4: N2 doesn't stop at "Kisumu" on Sat 27 Feb 2027.`,
        "Line 7: Ticket KR1001 is already on line 2.",
      ]
    expect sales_on(otieno, "2027-02-27") == ["N2 Night Express: 0"]

    expect otieno.send(loading(file_of(sample_rows))) == Loaded { new: 5 }
    with_seats = "\u{feff}{header},seat\r\n{sample_rows.map(it => "{it},12A\r\n").join("")}"
    expect signed_in("admin").send(loading(with_seats)) == Loaded { unchanged: 5 }
    expect history_of(otieno, "kr-1002") == ["N2 Night Express at 1500, by otieno"]
    expect sales_on(otieno, "2027-02-27") == ["N2 Night Express: 4"]
    expect sales_on(otieno, "2027-02-26") == ["N2 Night Express: 1"]
    expect sales_on(otieno, "2026-12-31").is_empty()
  })
}

test "empty lines and rows count in a file's numbering, even if each line ends in CR CR LF"
    with scenarios {
  play(() => {
    otieno = open_railway().controller
    file = """

      ticket;train;day;to;fare;name
      KR1001;N2;2027-02-27;Voi;1,500;Hassan, Amina
      ;;;;;
      KR1002;N2;2027-02-27;Voi;0;Daudi Were

      """.replace("\n", "\r\r\n")
    expect otieno.send(loading(file)) fails e
      and e.message.lines()[1..]
        == [`Line 5: "0" isn't a fare from 1 to 100,000, in whole shillings.`]
    expect otieno.send(loading(file.replace(";0;", ";700;"))) == Loaded { new: 2 }
    expect otieno.send(Server.sales.of_ticket("KR1001")).map(it => "{it.fare} to {it.name}")
      == ["1500 to Hassan, Amina"]
  })
}

test "a clerk can read the sales but can't load them, and a passenger can do neither"
    with scenarios {
  play(() => {
    (line, wanjiru, amina) = (open_railway(), clerk(), joined("amina"))
    for person in [copy wanjiru, copy amina] {
      expect person.send(loading(file_of(sample_rows))) fails e and e.kind is :forbidden
    }

    expect history_of(wanjiru, "KR1001").is_empty()
    _ = line.load(sample_rows)
    expect history_of(wanjiru, "KR1001") == ["N2 Night Express at 700, by otieno"]
    expect history_of(amina, "KR1001") fails e and e.kind is :forbidden
    expect sales_on(amina, "2027-02-27") fails e and e.kind is :forbidden
  })
}

test "a row replaces its ticket's sale, which is kept but no longer counted" with scenarios {
  play(() => {
    (line, admin) = (open_railway(), signed_in("admin"))
    _ = line.load(sample_rows)
    wait(10m)
    moved: Text = "KR1001,N2,2027-02-26,Voi,900,Amina Zawadi Hassan"
    expect admin.send(loading(file_of([moved, sample_rows[1], "KR10011,N2,2027-02-25,Voi,1,A"])))
      == Loaded { new: 1, changed: 1, unchanged: 1 }
    expect line.load([moved.replace("Zawadi ", "")]) == Loaded { changed: 1 }
    kill()
    start([])

    expect history_of(admin, "KR1001") == [
      "N2 Night Express at 900, by otieno",
      "N2 Night Express at 900, by Admin",
      "N2 Night Express at 700, by otieno",
    ]
    kept = admin.send(Server.sales.of_ticket("KR1001"))
    expect 10m <= kept[1].at - kept[2].at < 11m
    expect sales_on(admin, "2027-02-27") == ["N2 Night Express: 3"]
    expect sales_on(admin, "2027-02-26") == ["N2 Night Express: 2"]
  })
}

test "a renumbered train keeps its sales, and can't be removed even once they're replaced"
    with scenarios {
  play(() => {
    line = open_railway()
    otieno = line.controller
    _ = line.load(sample_rows[..1])
    _ = otieno.send(line.editing(Timetable { ..night_train(), number: "X9" }, none))
    _ = otieno.send(Server.trains.add(Timetable { ..night_train(), name: "Mail" }))
    expect sales_on(otieno, "2027-02-27") == ["X9 Night Express: 1", "N2 Mail: 0"]
    removing = Server.trains.remove(Seen.of(line.train()))
    expect otieno.send(removing) fails e and e.message.contains("has ticket sales")

    expect line.load(sample_rows[..1]) == Loaded { changed: 1 }
    expect sales_on(otieno, "2027-02-27") == ["X9 Night Express: 0", "N2 Mail: 1"]
    expect otieno.send(removing) fails e and e.message.contains("has ticket sales")
  })
}

test "a day's sales are still counted once its train no longer runs then" with scenarios {
  play(() => {
    line = open_railway()
    _ = line.load(sample_rows)
    _ = line.controller.send(line.editing(Timetable { ..night_train(), first_day: saturday }, none))
    expect sales_on(line.controller, "2027-02-26") == ["N2 Night Express: 1"]
  })
}

test "two controllers load sales for one ticket at once, and both are kept" with scenarios {
  play(() => {
    loaders = [open_railway().controller, controller("akinyi")]
    simulate(only: [], () => {
      counts = tasks.map_index(2, i => {
        loaders[i].send(loading(file_of(["KR1001,N2,2027-02-27,Voi,{700 + i},Amina Hassan"])))
      })

      expect counts.sum(it => it.new) == 1 and counts.sum(it => it.changed) == 1
      fares = loaders[0].send(Server.sales.of_ticket("KR1001")).map(it => it.fare)
      expect fares == if counts[0].new == 1 { [701, 700] } else { [700, 701] }
    })
  })
}

test "a controller is shown a file's bad lines, and then loads the mended one"
    with scenarios, test_tabs {
  play(() => {
    tab = open_railway().controller.open_tab("/sales?day={saturday}")
    expect tab.screen().contains("Put all of a train's sales for a day in one file.")
    choose_file(tab, "bad.csv", List.filled_by(21, i => "KR10{10 + i},N2,{saturday},Kisumu,700,A"))
    for line in 2..=21 {
      expect tab.screen().contains("Line {line}: N2 doesn't stop at \"Kisumu\"")
    }

    expect tab.screen().contains("And 1 more line.") and column(tab, 2) == ["0"]

    choose_file(tab, "sales.csv", sample_rows)
    expect tab.is_visible("Loaded sales.csv: 5 new, 0 changed and 0 unchanged.")
    expect not tab.screen().contains("Nothing was loaded")
    expect column(tab, 1) == ["N2 Night Express"] and column(tab, 2) == ["4"]
    tab.click("Day before")
    expect column(tab, 2) == ["1"]

    tab.set_network(:lost_reply(1))
    choose_file(tab, "more.csv", [sample_rows[0].replace("700", "900")] + sample_rows[1..3])
    wait(45s)
    expect tab.is_visible("Loaded more.csv: 0 new, 1 changed and 2 unchanged.")
  })
}

test "a clerk looks up a ticket, and sees each of its sales" with scenarios, test_tabs {
  play(() => {
    line = open_railway()
    _ = line.load(sample_rows)
    wait(10m)
    _ = line.load(["KR1001,N2,2027-02-26,Emali,900,"])
    tab = clerk().open_tab("/")
    tab.click("Sales")
    expect not tab.is_visible("Load a file")
    tab.type("Ticket number", "KR1")
    tab.click("Look up")
    expect tab.screen().contains("A ticket number has 4 to 20 letters and digits.")
    tab.type("Ticket number", "kr-1001")
    tab.click("Look up")
    expect tab.texts(css(".sales li")) == [
      "No name · KSh 900 N2 Night Express · Fri 26 Feb 2027 · to Emali Loaded by otieno · Mon 1 Mar, 12:10 Latest",
      "Amina Zawadi Hassan · KSh 700 N2 Night Express · Sat 27 Feb 2027 · to Voi Loaded by otieno · Mon 1 Mar, 12:00 Replaced",
    ]
    tab.visit("/sales/KR9999")
    expect tab.is_visible("No sale of this ticket has been loaded.")
    expect joined("amina").open_tab("/sales/KR1001").count(css(".sale")) == 0
  })
}

// ## Several files

test "a file that's chosen while another is being sent doesn't hide what became of that"
    with scenarios, test_tabs {
  fare = each(0, 700)
  play(() => {
    tab = open_railway().controller.open_tab("/sales")
    tab.set_network(:late_request(5s))
    choose_file(tab, "a.csv", ["KR1001,N2,2027-02-27,Voi,{fare},Amina Hassan"])
    wait(2s)
    choose_file(tab, "b.csv", ["KR1002,N2,2027-02-26,Voi,700,Daudi Were"])
    waiting = tab.screen()
    wait(15s)
    expect tab.is_visible("Loaded b.csv: 1 new, 0 changed and 0 unchanged.")
    if fare == 0 {
      expect tab.texts(css(".uploads li"))
        .any(it => it.starts_with("a.csv Nothing was loaded. Line 2:"))
    } else {
      expect tab.is_visible("Loaded a.csv: 1 new, 0 changed and 0 unchanged.")
    }

    expect waiting.contains("b.csv is waiting for a.csv to be sent.")
  })
}

test "a file doesn't wait for one that failed in an outage" with scenarios, test_tabs {
  play(() => {
    tab = open_railway().controller.open_tab("/sales")
    tab.set_network(:offline)
    choose_file(tab, "a.csv", ["KR1001,N2,2027-02-27,Voi,700,Amina Hassan"])
    wait(1m)
    expect tab.texts(css(".uploads li"))
      .any(it => it.starts_with("a.csv The server can't be reached."))
    tab.set_network(:ok)
    choose_file(tab, "b.csv", ["KR1002,N2,2027-02-26,Voi,700,Daudi Were"])
    wait(5s)
    expect tab.is_visible("Loaded b.csv: 1 new, 0 changed and 0 unchanged.")
  })
}

test "what comes while the file chooser is open stays once a file is chosen"
    with scenarios, test_tabs {
  fare = each(0, 700)
  play(() => {
    tab = open_railway().controller.open_tab("/sales")
    choose_file(tab, "old.csv", ["KR1000,N2,2027-02-27,Voi,{fare},Amina Hassan"])
    tab.click("Load a file")
    tab.set_network(:late_request(5s))
    choose_file(tab, "a.csv", ["KR1001,N2,2027-02-27,Voi,{fare},Amina Hassan"])
    tab.click("Load a file")
    wait(15s)
    choose_file(tab, "b.csv", ["KR1002,N2,2027-02-26,Voi,700,Daudi Were"])
    expect ["old.csv", "a.csv", "b.csv"].map(name => said_of(tab, name) else "nothing")
      == ["nothing", if fare == 0 { "refused" } else { "loaded" }, "loaded"]
  })
}

test "files that are waiting are loaded in the order that they were chosen"
    with scenarios, test_tabs {
  play(() => {
    otieno = open_railway().controller
    tab = otieno.open_tab("/sales")
    tab.set_network(:late_request(5s))
    for fare in 701..=705 {
      choose_file(tab, "{fare}.csv", ["KR1001,N2,{saturday},Voi,{fare},A"])
    }

    for fare in 702..=705 {
      expect tab.is_visible("{fare}.csv is waiting for 701.csv to be sent.")
    }

    wait(15s)
    expect otieno.send(Server.sales.of_ticket("KR1001")).map(it => it.fare)
      == [705, 704, 703, 702, 701]
  })
}

test "a file that's tried again waits for one that was tried before it" with scenarios, test_tabs {
  play(() => {
    tab = open_railway().controller.open_tab("/sales")
    tab.set_network(:offline)
    for name in ["a.csv", "b.csv"] { choose_file(tab, name, sample_rows) }
    wait(1m)
    tab.set_network(:late_request(5s))
    for row in [2, 1] {
      tab.click(css(".uploads li:nth-child({row}) button", text: "Try again"))
    }

    expect tab.is_visible("a.csv is waiting for b.csv to be sent.")
    wait(15s)
    expect tab.texts(css(".alert.success")) == [
      "Loaded b.csv: 5 new, 0 changed and 0 unchanged.",
      "Loaded a.csv: 0 new, 0 changed and 5 unchanged.",
    ]
  })
}

type Line = clear | slow_request | slow_reply | lost_reply | down
type Pause = Int where 0 <= it <= 45

data Choice { is_good: Bool, line: Line, pause: Pause, looks_away: Bool }
type Choices = List<Choice> where 2 <= it.size <= 6

// What the screen says has become of a file, or none if it doesn't name it.
fn said_of(tab: BrowserTab, name: Str) -> Text? {
  if tab.screen().contains("Loaded {name}: ") { return "loaded" }
  if tab.screen().contains("{name} is waiting for ") { return "waiting" }
  row = try tab.texts(css(".uploads li")).first_where(it => it.starts_with(name))
  if row.contains("Nothing was loaded. Line 2:") { return "refused" }
  if row.contains("can't be reached") or row.contains("wasn't saved") {
    "failed"
  } else {
    "sending"
  }
}

test "every file's outcome is shown and is true, and stays until it could have been read" (
  choices: Choices,
) with scenarios, test_tabs {
  set_time_limit(2m)
  play(() => {
    otieno = open_railway().controller
    tab = otieno.open_tab("/sales")
    var files = Map<Text, Bool>(), read = Map<Text, Text>()
    for choice in choices {
      tab.set_network(:ok)
      match choice.line {
        :clear => {}
        :slow_request => tab.set_network(:late_request(5s), optional: true)
        :slow_reply => tab.set_network(:late_reply(5s), optional: true)
        :lost_reply => tab.set_network(:lost_reply(1), optional: true)
        :down => tab.set_network(:offline)
      }

      for name, _ in files {
        if said_of(tab, name) is some(said) and said is "loaded" | "refused" | "failed" {
          read[name] = said
        }
      }

      ticket: Text = "KR{1_000 + files.size}"
      fare = if choice.is_good { 700 } else { 0 }
      choose_file(tab, "{ticket}.csv", ["{ticket},N2,2027-02-27,Voi,{fare},Amina Hassan"])
      files["{ticket}.csv"] = choice.is_good
      expect files.all((name, _) => read.has(name) or said_of(tab, name) is not none)
      expect files.count((name, _) => said_of(tab, name) == "sending") <= 1
      if choice.looks_away and choice.line is not :down {
        tab.click("Train log")
        wait(1s * choice.pause)
        tab.click("Sales")
        expect becomes_true(3m, () => tab.is_visible("Load a file"))
      } else {
        wait(1s * choice.pause)
      }
    }

    tab.set_network(:ok)
    expect becomes_true(3m, () => tab.count(css(".uploads li:not([data-stage=failed])")) == 0)
    for name, is_good in files {
      said = said_of(tab, name) else read.get(name) else "nothing"
      expect said == "failed" or said == if is_good { "loaded" } else { "refused" }
      expect (said == "loaded") == not history_of(otieno, name[..6]).is_empty()
      if said == "failed" { expect choices.any(it => it.line is :down) }
    }
  })
}

test "a file with two ditto marks is refused, and one with proper quotes is loaded" with scenarios {
  (columns, name) = each((Text(header), ""), ("{header},note", "Some Name,"))
  play(() => {
    otieno = open_railway().controller
    files = [[`"`, `"`], [`"MWANGI, BARAKA"`, `"Chebet ""Chebby"" Koech"`]].map(cells => {
      """
        {columns}
        KR1001,N2,2027-02-27,Voi,700,{name}Amina Hassan
        KR1002,N2,2027-02-27,Voi,700,{name}{cells[0]}
        KR1003,N2,2027-02-27,Voi,700,{name}{cells[1]}
        KR1004,N2,2027-02-27,Voi,700,{name}Daudi Were
        """
    })

    expect otieno.send(loading(files[0])) fails e
      and e.message.lines() == [
        "Nothing was loaded.",
        "Line 3: It can't be read, since a quote isn't closed.",
        "Line 4: It can't be read, since a quote isn't closed.",
      ]
    expect sales_on(otieno, "2027-02-27") == ["N2 Night Express: 0"]
    expect otieno.send(loading(files[1])) == Loaded { new: 4 }
  })
}
