# Notes

## Open questions

- **Should closed claims be limited too?** They aren't, so an account can claim and withdraw without
  end. The desk doesn't mind, but a claim's own screen lists every other claim for its ticket, so
  some 300,000 for one ticket would stop staff from opening that ticket's claims.
- **Should a first day call off the times from before it, as a last day does those after it?** It
  doesn't, since a train may really have run to them. The editor shows them before they come back.

## Rules that always hold

Money
1. A ticket is settled only once, even if two people claim it. Top-ups go to that same claim.
2. An amount that has been granted is never reduced, and a payment is never changed or removed.
3. A passenger is granted what the log and the rates give for their own stop. Nobody types an amount.
4. A ticket's payments add up to what it was granted, and never to more than its fare.
5. A claim waits until the time at its own stop is logged.
6. Every settled claim that is now owed more is listed, until it's topped up.

Time

7. A delay is the time from the scheduled arrival to the actual one, whichever days they fall on.
8. A corrected time stays in the log, with who corrected it and why.
9. Changing a timetable from a day on never changes what an earlier journey is due or is worth.

People

10. A **passenger** makes and withdraws their own claims, and sees nobody else's. They can read the
    timetables, the log and the rates. Anyone can join as one.
11. A **clerk** sees every claim, and settles, rejects and tops up any but their own. No
    clerk decides a claim for a ticket that they have an open claim for. Their closed claim is no
    bar to deciding its ticket, and a decision is no bar to claiming it.
12. A **controller** keeps the timetables, the log and the rates, and loads the sales. They see
    claims, but decide none.
13. An **admin** gives out roles, and can do a clerk's work and a controller's.
14. What a claim says never changes, and a claim that has been closed stays closed.
15. Each logged time, decision and payment names who made it, and when. A payment also keeps the
    delay and the percentage that it was worked out from.

Sales

16. Nothing is settled or topped up on a claim while the sales contradict it. What it was granted
    stays, and if it's owed more it stays listed.
17. Settling together grants just what settling each claim alone would, or nothing at all.
18. The app tells a passenger nothing from the sales, not even whether a ticket was sold.
19. No sale is removed, and nor is its train. One that's replaced is kept. Each names who loaded it,
    and when.
20. Every line of sales in a chosen file is loaded, or none is and the controller is told.

Holds

21. To staff, a claim that would be "Ready for a clerk" or "Owed more", but is contradicted, is "On
    hold". Nobody sets or lifts a hold: it follows the latest sales, log and rates.
22. Each undecided claim is in just one of the desk's Ready, On hold and Waiting tabs.
23. No claim in the Ready tab, or in the menu's "Owed more" count, is contradicted.

Unseen changes and limits

24. No arrival is logged against a timetable's time that has since been replaced, unless the
    controller typed that time.
25. No claim is accepted from an account that has 200 or more undecided.

## Other rules

- The app moves no money, and sets no deadline for claiming. Amounts come from the claimed fare,
  whatever the ticket was sold for.
- A claim whose ticket was settled on another isn't undecided, so it doesn't count towards the 200.
  Closed claims aren't limited. Disabling an account leaves its claims as they are.
- A controller may log their own journey, and an admin may both log a delay and pay for it.
- Amounts are whole shillings, and a part of one is rounded up. A fare is at most KSh 100,000.
- A band starts on its own minute: with "30 min or more", 29 minutes earn nothing.
- Every time is Kenya's, whatever the reader's device is set to.
- Rates have up to 12 bands, and a longer delay has to earn more than a shorter one.
- A journey gets the rates of the day that its train left. Editing or removing those can lower an
  undecided claim, or take one off "Owed more", and the old rates aren't kept.
- A train runs every day from its first day to its last, and a journey takes under 24 hours. So a
  stop whose time is earlier than the departure's is on the next day.
- Two timetables can share a train number only if they share no day.
- An edit to a timetable's departure (its station or its time), stops or times names the first day
  that it applies to, and replaces all times from then on. That's tomorrow unless the controller
  picks another. Today or an earlier day brings a warning, and one after the last day is refused.
- A train's number, name, first day and last day aren't dated. Editing only those changes no times,
  except that a last day calls off for good any change that begins after it. The editor says so
  first. Days that are added at the end get the times of the old last day.
- Moving a first day back over a change gives the days before it their older times again, and the
  editor shows those first.
- Timetables shows today's times, and each coming change with its day. The editor starts with
  tomorrow's times, or with a coming change's times and day if it's opened from that. Picking
  another day applies the times in the form, even if they're unchanged. Copy takes today's.
- A logged arrival keeps its own scheduled time, even if an edit is dated back before it. A timetable
  can't lose a day that has a logged time or a claim, and no day can lose a stop that has one.
- A scheduled time that a controller enters or changes is on the day that the train left, or the
  next. It can't be 12 hours or more before the timetable's, since that's how a wrong date looks.
- If a stop's time is replaced under a form that's logging it, the press logs nothing and names the
  new time, and the next logs against that. The quick form, and a dialog with nothing typed in it,
  just follow a change that reaches their screen. A scheduled time is the controller's own once they
  type in its clock, even the same time, or give it another day.
- Until the controller sets an arrival's actual day, it follows the clock that they type. In a
  correction it's the day nearest the time being corrected, or the earlier on a tie. In a first entry
  it's from 2 hours before the form's scheduled time to under 22 hours after, as in the quick form.
- An arrival can be corrected, with a reason, but not removed. Only staff see the earlier times and
  the reasons.
- A claim names the day on which its train left, and can be made once that train is due to have left.
  It also waits if that day has no rates. To change a claim, withdraw it and make another.
- A claim for a train that never came waits until a clerk rejects it.
- A ticket number is 4 to 20 letters and digits. Case, spaces, hyphens and slashes don't count.
- The desk's search reads a claim's ticket, passenger and stop, and not its train or day.
- Two people can each have an open claim for one ticket, and neither is told until one is settled.
- Settling a claim closes the other open claims for its ticket. A later one is refused, which tells
  that person that the ticket is settled. A rejected or withdrawn claim leaves its ticket free.
- A clerk whose claim was closed by another's settlement may top that settlement up.
- A clerk's decision is stopped if the claim's times, amount, sale or check have changed since they
  looked, or its ticket has a new claim. A rejection is also stopped if another claim for the ticket
  has closed. A sale that was changed and changed back counts as changed.
- A claim whose delay earns nothing is settled at KSh 0. That uses up its ticket, and can be topped
  up like any other. No settlement can be undone, even if it went to the wrong person.
- Raising the rates for past days lists top-ups, as correcting a time does. A clerk has to grant each.
- My claims marks each amount as granted or not yet granted. A top-up counts once it's granted.
- Staff see the name and email address of whoever made a claim. Its passenger sees the clerk's name.
- Sales files are sent one at a time, in the order chosen, and one that failed holds up no other.
  Each shows by name that it's being sent, waiting for another, loaded, refused or failed, until a
  reload. Choosing a file clears only the outcomes that were showing before the chooser opened.
- A refused file's lines are numbered as in a text editor, so the header is line 1. Of two rows for
  one ticket, the later is named. Rows with nothing in them are skipped. A line ends at an LF or a
  CR, even between quotes, and the header alone decides the separator.
- A sale's name may be blank, and then no claim matches it. A row that says just what its ticket's
  latest sale does is unchanged, and that sale keeps who loaded it and when.
- A sale belongs to the train that had its number on that day when it was loaded. Only a ticket's
  latest sale is counted or checked against, though a replaced one also keeps its train from removal.
- A timetable may drop a day or a stop that has only sales, and the sales stay as they are. If a new
  timetable takes over the number, its claims are contradicted until the file is loaded again.
- A claim is checked against whichever sales have been loaded so far.
- In a name, an apostrophe is dropped and other punctuation parts words. So Ng'ang'a is one word,
  the same as Nganga, and Mary-Jane is two. Accents count.
- A stop is earlier than the sale's if that day's timetable has it due earlier. If the timetable no
  longer has the sale's stop, the claim is checked by hand.
- The claims to settle together stay as they were when the clerk opened them, until they ask for the
  new list or try to settle. A claim has changed if its times have, even if its amount hasn't.
- An undecided claim that's on hold shows no amount, except in its working. It can still be rejected
  or withdrawn, and still contests its ticket. A settled one shows what it was granted.
- The desk's On hold tab has only undecided claims, oldest first. "Next claim" skips them.
- "Owed more" lists held claims with their reasons, and its heading counts and totals them apart. The
  train log's alert leaves them out.
- A passenger isn't told of a hold, since anyone could then test tickets and fares against the sales.
  They read "Ready for a clerk" or "Owed more", with the amount.
- Staff see a hold on their own claims too, as they see its check.
- The menu's "Owed more" count is taken every 30 seconds, and when that person tops up, corrects a
  time or loads sales. So someone else's change can take that long to reach it.
