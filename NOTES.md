# Notes

## Rules that always hold

Money

1. A ticket is settled only once, even if two people claim it. Top-ups go to that same claim.
2. An amount that has been granted is never reduced, and a payment is never changed or removed.
3. A passenger is granted what the log and the rates give for their own stop, so a claim waits
   until that time is logged. Nobody types an amount.
4. A ticket's payments add up to what it was granted, and never to more than its fare.
5. Every settled claim that is now owed more is listed, even while it's on hold.
6. Settling together grants just what settling each claim alone would, or nothing at all.

Time

7. A delay is the time from the scheduled arrival to the actual one, whichever days they fall on.
8. A corrected time stays in the log, with the reason for the correction.
9. Changing a timetable from a day on never changes what an earlier journey is due or is worth.
10. No arrival is logged against a timetable's time that has since been replaced, unless the
    controller typed that time.

People

11. A **passenger** makes and withdraws their own claims, and sees nobody else's. They can read the
    timetables, the log and the rates. Anyone can join as one.
12. A **clerk** sees every claim, and settles, rejects and tops up any but their own. They decide no
    claim for a ticket that they have an undecided claim for.
13. A **controller** keeps the timetables, the log and the rates, and loads the sales. They see
    claims, but decide none.
14. An **admin** gives out roles, and can do a clerk's work and a controller's.
15. What a claim says never changes, and a claim that has been closed stays closed.
16. No claim is accepted from an account that has 200 or more undecided.
17. Each logged time, correction, decision, payment and sale is saved with who made it, and when. A
    payment also keeps the delay and the percentage that it was worked out from.

Sales

18. Nothing is settled or topped up on a claim while the sales contradict it.
19. To staff, a contradicted claim that would be "Ready for a clerk" or "Owed more" is "On hold", so
    it's in neither the Ready tab nor the menu's "Owed more" count. Nobody sets or lifts a hold: it
    follows the latest sales, log and rates.
20. Each undecided claim is in just one of the desk's Ready, On hold and Waiting tabs.
21. The app tells a passenger nothing from the sales, not even whether a ticket was sold or a claim
    is on hold. They read "Ready for a clerk" or "Owed more", with the amount.
22. No sale is removed, and nor is its train. That goes for a sale that has been replaced too.
23. Every line of sales in a chosen file is loaded, or none is and the controller is told.

## Other rules

Claims

- A claim names the day on which its train left. It can be made once that train is due to have left,
  and there's no deadline. To change a claim, withdraw it and make another.
- An account that an earlier release let go over 200 undecided claims keeps them.
- A claim for a train that never came waits until a clerk rejects it.
- Two people can each have an undecided claim for one ticket, and neither is told until one is
  settled. That closes the other, which then no longer counts as undecided. A later claim is
  refused, which tells that person that the ticket is settled. A rejected or withdrawn claim leaves
  its ticket free, even for the clerk who rejected it.
- Disabling an account doesn't close its claims, so they can be settled like any other.
- My claims marks each amount as granted or not yet granted. A top-up counts once it's granted.
- Staff see the name and email address of whoever made a claim. Its passenger sees the clerk's name.
- The desk's search reads a claim's ticket, passenger and stop. Payments and "Owed more" can be
  searched by train too.

Amounts

- An amount is a share of the claimed fare, whatever the ticket was sold for. A fare is at most
  KSh 100,000.
- Rates have up to 12 bands, and a longer delay has to earn more than a shorter one. A band starts
  on its own minute: with "30 min or more", 29 minutes earn nothing.
- Changing past days' rates can list top-ups, as correcting a time does. It can also lower an
  undecided claim, or take one off "Owed more", and the old rates aren't kept.
- A claim whose delay earns nothing is settled at KSh 0. That uses up its ticket, and can be topped
  up like any other.

Deciding

- Settling, alone or together, is stopped if the claim's times, amount, sale or check have changed
  since the clerk looked, or its ticket has a new claim. So is rejecting, which is also stopped if
  another claim for the ticket has closed. A top-up is stopped if its amounts, sale or check have
  changed, but not by a changed time that leaves its amount the same. A sale that was changed and
  changed back counts as changed.
- The desk offers each train and day that has claims to settle together. They stay as they were when
  the clerk opened them, until they ask for the new list or try to settle.
- The desk's On hold tab has only undecided claims, oldest first, and "Next claim" skips them. They
  show no amount, except in their working. A settled claim that's on hold shows what it was granted.
- "Owed more" lists held claims with their reasons, and its heading counts and totals them apart. The
  train log's alert leaves them out.
- The menu's "Owed more" count is taken every 30 seconds, and when that person tops up, corrects a
  time or loads sales. So someone else's change can take that long to reach it.

Timetables

- Every time is Kenya's, whatever the reader's device is set to.
- A train runs every day from its first day to its last, and a journey takes under 24 hours. So a
  stop whose time is earlier than the departure's is on the next day.
- Two timetables can share a train number only if they share no day.
- An edit to a timetable's departure (its station or its time), stops or times names the first day
  that it applies to, and replaces all times from then on. Today or an earlier day brings a warning,
  since it can change what a waiting claim will get. One after the last day is refused.
- The editor starts with tomorrow and its times, or with a coming change's day and times if it's
  opened from that. Picking another day applies the times in the form, even if they're unchanged.
  Timetables shows today's times, and each coming change with its day. Copy takes today's.
- A train's number, name, first day and last day aren't dated. A last day calls off for good any
  change that begins after it, and days that are added at the end get the old last day's times. A
  first day calls nothing off, so moving it back over a change gives the days before that their
  older times again. The editor warns of both first.
- A timetable can't lose a day that has a logged time or a claim, and no day can lose a stop that
  has one. It may drop a day or a stop that has only sales, and the sales stay.

The log

- A scheduled time that a controller enters or changes is on the day that the train left, or the
  next. It can't be 12 hours or more before the timetable's, since that's how a wrong date looks.
- If a stop's time is replaced under a form that's logging it, the press logs nothing and names the
  new time, and the next logs against that. The quick form, and a dialog with nothing typed in it,
  just follow a change that reaches their screen. A scheduled time is the controller's own once they
  type in its clock, even the same time, or give it another day.
- Until the controller sets an arrival's actual day, it follows the clock that they type. In a
  correction it's the day nearest the time being corrected, or the earlier on a tie. In a first entry
  it's from 2 hours before the form's scheduled time to under 22 hours after, as in the quick form.
- An arrival can be corrected, but not removed. The log's limits apply to a correction too, but not
  to a time that's already saved. Only staff see the earlier times and the reasons.

Sales

- Sales files are sent one at a time, in the order chosen, and one that failed holds up no other.
  Each shows by name that it's being sent, waiting for another, loaded, refused or failed, until a
  reload. Choosing a file clears only the outcomes that were showing before the chooser opened.
- A sales file's columns may be in any order, and others are ignored. A fare may be written 1500,
  1,500 or 1500.00. Semicolons and Excel's plain CSV work too. A quote that isn't closed on its own
  line makes that line bad, even in an ignored column, and the lines after it are judged by themselves.
- A refused file's lines are numbered as in a text editor. Of two rows for one ticket, the later is
  named. Rows with nothing in them are skipped. A line ends at an LF, a CR, a CR LF or a CR CR LF,
  even between quotes, and the header alone decides the separator.
- A sale's name may be blank, and then no claim matches it. A row that says just what its ticket's
  latest sale does is unchanged, and that sale keeps who loaded it and when.
- Only a ticket's latest sale is counted or checked against. It belongs to the train that had its
  number on that day when it was loaded. So if a new timetable takes over the number, its claims are
  contradicted until the file is loaded again.
- In a name, an apostrophe is dropped and other punctuation parts words. So Ng'ang'a is one word,
  the same as Nganga, and Mary-Jane is two. Accents count.
- A stop is earlier than the sale's if that day's timetable has it due earlier. If the timetable no
  longer has the sale's stop, the claim is checked by hand.
