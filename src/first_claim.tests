// The example in README.md, step by step. Keep the two in line.
import test_tabs { css, open_tab }
import server/scenarios { wait }
import ./account { join_by_form, sign_in_by_form }
import ./main { play }
import ./railway { choose_file, column }

test "the README's first claim goes as it says, whatever day it is" with scenarios, test_tabs {
  play(() => {
    wait(each(0h, 12h, 400 * 24h))  // The second is just after midnight in Kenya.
    admin = open_tab("/")
    sign_in_by_form(admin, "admin", "a-password")
    admin.click("Timetables")
    admin.click("Add a train")
    admin.type("Train number", "N2")
    admin.type("Name", "Night Express")
    admin.type("Starts from", "Mombasa")
    admin.type("Leaves at", "22:00")
    admin.type("Station 1", "Voi")
    admin.type("Scheduled arrival 1", "23:40")
    admin.type("First day", "2024-01-01")
    admin.click("Save timetable")

    admin.click("Rates")
    admin.click("Set new rates")
    admin.type("First day that they apply", "2024-01-01")
    admin.click("Save rates")
    expect admin.texts(css(".bands > div"))
      == ["30 min or more 25% back", "1 h or more 50% back", "2 h or more 100% back"]

    amina = open_tab("/", browser: "private window")
    join_by_form(amina, "Amina Hassan")
    amina.click("Claim for a delay")
    amina.type("Ticket number", "KR1001")
    amina.type("Day the train left its first station", "2024-01-10")
    amina.type("Train", "N2 · 22:00 Mombasa to Voi")
    amina.type("Where you got off", "Voi")
    amina.type("Fare paid (KSh)", "700")
    amina.click("Send claim")
    expect amina.is_visible("Waiting for the time")

    admin.click("Train log")
    admin.click("N2 Night Express at Voi, Wed 10 Jan")
    admin.type("Arrival at Voi", "00:20")
    admin.click("Log Voi")
    expect column(admin, 3) == ["00:20 next day"] and column(admin, 4) == ["40 min late"]

    admin.click("Claims")
    admin.click("KR1001")
    admin.click("Settle for KSh 175")
    admin.click("Settle")

    admin.click("See the log")
    admin.click("Correct Voi")
    admin.type("Actual time", "00:45")
    admin.type("Reason", "Misheard")
    admin.click("Save correction")
    expect column(admin, 4) == ["1 h 5 min late"]

    admin.click("Owed more (1)")
    admin.click("KR1001")
    admin.click("Top up by KSh 175")
    admin.click("Grant")
    admin.click("Payments")
    expect column(admin, 3) == ["Settlement", "Top-up"]
    expect column(admin, 5) == ["KSh 175", "KSh 175"]
    amina.click("My claims")
    expect amina.is_visible("You've been granted KSh 350 in all.")

    admin.click("Sales")
    choose_file(admin, "sales.csv", [
      "KR1001,N2,2024-01-10,Voi,700,Amina Zawadi Hassan",
      `kr-1002,n2,2024-01-10,voi,700,"MWANGI, BARAKA"`,
    ])
    admin.visit("/desk?pile=everything")
    expect column(admin, 5) == ["Matches"]
  })
}
