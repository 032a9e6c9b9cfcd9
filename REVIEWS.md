# Reviews

## 8 January 2027, at ff68cb1

I found four bugs. None of them grants a wrong amount by itself.

I read the server and the page, and tried them in scenes and as the built server in Chromium. These
all gave the right answer:

- Delays on a band's edge, across midnight and the new year, and amounts that round up.
- A stranger and another passenger asking for claims, sales and staff lists.
- 5,000 claims settled together by two clerks at once, and then topped up through a kill, a restart
  and a repeat of every request. The payments added up to the shilling.
- Times and sales that change while a clerk's question is open, and two controllers correcting one
  time. Forms that are reloaded, odd fares, searches and addresses, and invitations sent twice.
- Sales files with tabs, semicolons, a second header, a million empty rows or over 10 MB.

### Bugs, worst first

**1. A sales file is refused with no message, if another is chosen while it's being sent.**

- Input: under Sales, load a.csv, which has 5,000 rows (245 KB) and a fare of 0 on line 9. While it's
  being sent, press "Load a file" again and choose a good b.csv, for another day. I limited
  Chromium's upload to 50 KB/s, and chose b.csv after two seconds. In a scene, one row in each file
  and `:late_request(5s)` do the same.
- Right: the controller is told that nothing in a.csv was loaded, and which line is bad. README.md
  says that a refused file's bad rows are named.
- Seen: a.csv leaves the screen as if it had finished, and all that remains is a green "Loaded b.csv:
  5 new, 0 changed and 0 unchanged." None of a.csv's sales is saved. So its claims stay "Unchecked"
  and payable at any fare, or are checked against the sales that it was meant to correct.

**2. After an upload fails in an outage, "Load a file" seems to do nothing.**

- Input: go offline, load d.csv, and wait for "The server can't be reached. Please try again." Go
  back online, press "Load a file", and choose a good e.csv.
- Right: e.csv is loaded, or the screen says that it's waiting, and for what.
- Seen: the screen doesn't change or name e.csv, and nothing is loaded, even five minutes later or
  after leaving Sales and coming back. Pressing "Remove" on d.csv then loads e.csv, though nothing
  had shown that it was waiting.

**3. One unclosed quote in a large sales file has good lines named as bad.**

- Input: 5,000 good rows, each with a 300-character note column (1.8 MB), and a stray `"` before the
  name on line 2. Without that quote, the file loads.
- Right: only line 2 is named, for a quote that isn't closed, as in a small file.
- Seen: line 2 "can't be read, since a row is too long". So it says of lines 3060 to 3078, "And 1,924
  more lines", all of which are good.

**4. A top-up isn't stopped when the claim's time has changed, if its amount hasn't.**

- Input: N2 is due at Voi at 23:40. A claim at KSh 700 is settled for 175, and Voi is corrected to
  00:45. A clerk presses "Top up by KSh 175". Voi is corrected to 01:35, and they press "Grant".
- Right: they're stopped. NOTES.md says "A clerk's decision is stopped if the claim's times, amount,
  sale or check have changed since they looked". If that isn't meant for top-ups, it should say so.
- Seen: it's granted, and the payment has "1 h 55 min late" in their name, where they had seen 1 h
  5 min. The amount is right.

### For the owner to decide

The program does each of these, and most are in README.md or NOTES.md. Each could hurt someone.

1. **Someone who has seen a ticket can take its refund.** A second account named Amina Hassan claimed
   her ticket, matched, and was settled with the rest of the train. Her own claim was then refused,
   and a settlement can't be undone.
2. **A claim for the wrong day can use up a ticket for nothing.** With no sales loaded, one for a
   punctual train was settled at KSh 0. The claim for the right day was then refused.
3. **Until a train's sales are loaded, any ticket and fare can be paid.** FAKE1 at KSh 100,000 was
   ready, marked "Unchecked", and settled in full.
4. **A passenger can name whichever earlier stop was latest.** Nairobi was 29 minutes late and Voi
   30. Tickets to Nairobi that were claimed to Voi matched, and were settled together for 25% of the
   whole fare.
5. **A passenger on hold is promised money that no clerk can grant.** They read "Another KSh 175 is
   owed, which a clerk will add." This is NOTES.md's open question.
6. **A coming timetable change can't be put off by editing its day.** Open the change of 10 March,
   set "Times apply from" to 15 March, and save. There's no message, and it still begins on the 10th.
   Also, in an editor left open over midnight, that field moves on a day by itself.
7. **A train that's 24 h 10 min late is logged as 10 minutes late** by the quick form, with no
   question. Its passengers get nothing until someone corrects it.
8. **A sale's fare can go wrong with no warning,** which would hold an honest claim. Loading an older
   file again undid a later correction. A file cut short in its last fare loaded 15 for 1500. Under a
   header that ends `fare,name,note`, a row that ends `1,500,Amina Hassan` loaded a fare of KSh 1 and
   the name "500".
9. **Lowering past rates takes a claim off "Owed more",** and the old rates aren't kept.
10. **A clerk can reject a passenger's claim, and then claim that ticket.** Another clerk settled it
    for them, for KSh 1,500.
11. **Any passenger can fix a day in a timetable for good.** After one claim for 1 January 2026, which
    was withdrawn, the train's first day could no longer be moved later.

## 8 January 2027, a second review, at 3573be0

I found six more bugs. The first two can give a claim the wrong amount. The code hasn't changed since
the review above, so I didn't try its findings again.

I looked at timetables over their whole life, accounts, upgrades, hostile passengers and slow
networks, in scenes and as the built server in Chromium. These all gave the right answer:

- Starting on claims and payments that the releases at 1354a94 and 4f64dc0 had run on. Going back to
  4f64dc0 was refused once there were sales, and lost nothing.
- Two admins demoting each other at once, 30 times, and a restart with a disabled admin's or a
  passenger's address as ADMIN_EMAIL.
- Back while a clerk's question is open, and a half-typed claim when another person signs in.
- Two controllers editing one scale of rates, or logging one stop. A band of 2^63 - 1 minutes.
- Leaving Sales during an upload, and dropping a bad file and a good one together. Files of random
  bytes, in UTF-16, or with a broken quote on every row were refused at once.

I didn't try `stet release`, backups or a real mail relay.

### Bugs, worst first

In the first two, N2 is due at Voi at 23:40, 30 minutes earn 25% and an hour 50%, and the fare is
KSh 700.

**1. A train that's brought back runs to times that its editor didn't show.**

- Input: on 1 March, move Voi to 00:40 from 10 March. Then give N2 a last day of 5 March, which takes
  that change off Timetables. On 13 March, edit N2. The form has Voi at 23:40, and "Times apply from"
  14 March. Clear the last day, and save. The train of 14 March is logged at Voi at 00:45.
- Right: it was due at 23:40, as the form said, so a claim is worth KSh 350. Or else the form shows
  00:40, or warns of it. NOTES.md says that the editor starts with tomorrow's times.
- Seen: it saves with no warning, and Timetables then has Voi at 00:40. The train is 5 minutes late,
  and the claim is worth KSh 0.

**2. An arrival is logged against a scheduled time that another controller has just changed.**

- Input: on the train of 27 February, a controller presses "Enter dates and times for Voi", and types
  an actual time of 00:20. Another moves Voi to 00:10 from that day, and is told that this "moves
  every arrival from that day on that isn't logged yet". A minute later the first presses "Log
  arrival", without having touched the scheduled time.
- Right: it's logged as 10 minutes late, which earns nothing, or they're stopped and told of the
  change. It is 10 minutes late if they type 00:20 just after the change.
- Seen: the dialog keeps 23:40, and says nothing of the change. It's logged as 40 minutes late, and a
  claim was settled for KSh 175, which can't be taken back.

**3. A stranger can put the desk out of use, and disabling them doesn't bring it back.**

- Input: join four times, and have a script make 95,000 claims from each account, with made-up
  tickets, for a stop that's logged on a day with no sales. It took under three minutes. An admin
  then disables all four, and the server is restarted.
- Right: clerks can work again. NOTES.md gives disabling as the answer to this abuse.
- Seen: a clerk's first screen says only "Something went wrong", and its link leads back there. The
  Ready tab is over the server's memory limit for a request. With 285,000 claims it still opened. A
  typed address still reaches All claims, but claims can only be rejected one at a time.

**4. On a slow connection, typing a date opens another year's day.**

- Input: on 8 January 2027, in Chromium with 300 ms of latency, click the Day field of Payments, and
  type 12252026 at five keys a second. The field has the month first. Train log and Sales do the same.
- Right: 25 December 2026, as with 150 ms of latency.
- Seen: the field has the year 0026, and the screen is for 25 December 2027. So someone who wants
  last month's payments gets an empty day, and only the heading says which.

**5. A passenger's name can turn round the text that a clerk reads after it.**

- Input: join as "Eve" followed by U+202E, the right-to-left override, and claim at a fare of 501.
- Right: the name is refused, or it changes nothing around it.
- Seen: the question before settling reads "Check that Evedna 105 hSK diap ,tekcit siht dleh". A
  rival's claim lists it as "Eve105 hSK eraf". The amount and the working are still right.

**6. A wide sales file that's within the limits is refused.**

- Input: 600 good rows, each filled out with empty cells to a spreadsheet's 16,384 columns (9.87 MB).
- Right: it loads. README.md allows 5,000 sales and 10 MB, and says that other columns are ignored.
- Seen: "this needs more than a request's memory limit of 268435456 bytes". 550 such rows load.

### For the owner to decide

These follow on from the list above.

12. **Two ditto marks in a sales file lose a sale with no warning.** Of four rows, the second and third
    had just `"` as the name. That's valid CSV, so the third row became the second's name, and the
    screen said "3 new". The lost ticket's claim was put on hold. A quote that opens on one row and
    closes on a later one loses every row up to there.
13. **Disabling an account does nothing to its claims.** Its matching claim was still offered for
    settling together, and no clerk's screen says that it's disabled. Another's 1,095 claims for
    arrivals that weren't logged stayed at the top of Train log, with the trains 40 screens below.
14. **Anyone can stop a train's claims from being settled together, for good.** A stranger claimed
    and withdrew 18 consecutive ticket numbers, and the offer of 20 claims fell to 2.
15. **A controller can log their own delay, and a clerk can't tell.** One logged 2 h 5 min and claimed
    KSh 1,500, which was offered for settling together. Who first logged a time is saved, but no
    screen shows it.
16. **Mending a timetable's typo doesn't reach the people it short-changed.** Voi was moved from 23:40
    to 23:10, from the train's first day. A claim that had arrived at 00:20 stayed at KSh 175, not 350,
    and wasn't listed. Each logged arrival has to be found and corrected by hand.
17. **Bringing a timetable change forward can wipe out another, unseen.** With changes on 10 and 20
    March, the second was opened and moved to 5 March. The first was lost, and that editor hadn't
    mentioned it, though the train's own Edit would have.
18. **A passenger whose train never arrives gets nothing.** Their claim can only be rejected, unless a
    controller logs an arrival that didn't happen.
19. **A title or an initial counts as a word of a name.** "Mrs Hassan" matched "Mrs Amina Hassan", and
    "A B" matched "A. B. Otieno".
20. **Every admin that ADMIN_EMAIL adds is named "Admin",** and nobody can change a name. So the
    screens can't tell apart their payments or corrections.
21. **Payments can't be searched by kind or time.** "Top-up" and "12:00" found nothing, though rows
    showed both.
