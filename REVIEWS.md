# Reviews

## 8 January 2027, at ff68cb1

I found four bugs. None of them grants a wrong amount by itself.

I read the server and the page, and tried them in scenes and as the built server in Chromium. These
all gave the right answer:

- Delays on a band's edge, across midnight and the new year, and amounts that round up.
- A stranger and another passenger asking for claims, sales and staff lists.
- 5,000 claims settled together by two clerks at once, and then topped up through a kill, a restart
  and a repeat of every request. The payments added up to the shilling.
- Times and sales that change while a clerk's question is open, and two controllers correcting one
  time. Forms that are reloaded, odd fares, searches and addresses, and invitations sent twice.
- Sales files with tabs, semicolons, a second header, a million empty rows or over 10 MB.

### Bugs, worst first

**1. A sales file is refused with no message, if another is chosen while it's being sent.**

- Input: under Sales, load a.csv, which has 5,000 rows (245 KB) and a fare of 0 on line 9. While it's
  being sent, press "Load a file" again and choose a good b.csv, for another day. I limited
  Chromium's upload to 50 KB/s, and chose b.csv after two seconds. In a scene, one row in each file
  and `:late_request(5s)` do the same.
- Right: the controller is told that nothing in a.csv was loaded, and which line is bad. README.md
  says that a refused file's bad rows are named.
- Seen: a.csv leaves the screen as if it had finished, and all that remains is a green "Loaded b.csv:
  5 new, 0 changed and 0 unchanged." None of a.csv's sales is saved. So its claims stay "Unchecked"
  and payable at any fare, or are checked against the sales that it was meant to correct.

**2. After an upload fails in an outage, "Load a file" seems to do nothing.**

- Input: go offline, load d.csv, and wait for "The server can't be reached. Please try again." Go
  back online, press "Load a file", and choose a good e.csv.
- Right: e.csv is loaded, or the screen says that it's waiting, and for what.
- Seen: the screen doesn't change or name e.csv, and nothing is loaded, even five minutes later or
  after leaving Sales and coming back. Pressing "Remove" on d.csv then loads e.csv, though nothing
  had shown that it was waiting.

**3. One unclosed quote in a large sales file has good lines named as bad.**

- Input: 5,000 good rows, each with a 300-character note column (1.8 MB), and a stray `"` before the
  name on line 2. Without that quote, the file loads.
- Right: only line 2 is named, for a quote that isn't closed, as in a small file.
- Seen: line 2 "can't be read, since a row is too long". So it says of lines 3060 to 3078, "And 1,924
  more lines", all of which are good.

**4. A top-up isn't stopped when the claim's time has changed, if its amount hasn't.**

- Input: N2 is due at Voi at 23:40. A claim at KSh 700 is settled for 175, and Voi is corrected to
  00:45. A clerk presses "Top up by KSh 175". Voi is corrected to 01:35, and they press "Grant".
- Right: they're stopped. NOTES.md says "A clerk's decision is stopped if the claim's times, amount,
  sale or check have changed since they looked". If that isn't meant for top-ups, it should say so.
- Seen: it's granted, and the payment has "1 h 55 min late" in their name, where they had seen 1 h
  5 min. The amount is right.

### For the owner to decide

The program does each of these, and most are in README.md or NOTES.md. Each could hurt someone.

1. **Someone who has seen a ticket can take its refund.** A second account named Amina Hassan claimed
   her ticket, matched, and was settled with the rest of the train. Her own claim was then refused,
   and a settlement can't be undone.
2. **A claim for the wrong day can use up a ticket for nothing.** With no sales loaded, one for a
   punctual train was settled at KSh 0. The claim for the right day was then refused.
3. **Until a train's sales are loaded, any ticket and fare can be paid.** FAKE1 at KSh 100,000 was
   ready, marked "Unchecked", and settled in full.
4. **A passenger can name whichever earlier stop was latest.** Nairobi was 29 minutes late and Voi
   30. Tickets to Nairobi that were claimed to Voi matched, and were settled together for 25% of the
   whole fare.
5. **A passenger on hold is promised money that no clerk can grant.** They read "Another KSh 175 is
   owed, which a clerk will add." This is NOTES.md's open question.
6. **A coming timetable change can't be put off by editing its day.** Open the change of 10 March,
   set "Times apply from" to 15 March, and save. There's no message, and it still begins on the 10th.
   Also, in an editor left open over midnight, that field moves on a day by itself.
7. **A train that's 24 h 10 min late is logged as 10 minutes late** by the quick form, with no
   question. Its passengers get nothing until someone corrects it.
8. **A sale's fare can go wrong with no warning,** which would hold an honest claim. Loading an older
   file again undid a later correction. A file cut short in its last fare loaded 15 for 1500. Under a
   header that ends `fare,name,note`, a row that ends `1,500,Amina Hassan` loaded a fare of KSh 1 and
   the name "500".
9. **Lowering past rates takes a claim off "Owed more",** and the old rates aren't kept.
10. **A clerk can reject a passenger's claim, and then claim that ticket.** Another clerk settled it
    for them, for KSh 1,500.
11. **Any passenger can fix a day in a timetable for good.** After one claim for 1 January 2026, which
    was withdrawn, the train's first day could no longer be moved later.
