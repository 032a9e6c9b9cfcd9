# Late at My Station

A delay claims desk for a Kenyan intercity railway. Passengers claim with their ticket number, train, stop and fare. A controller keeps one log of train times, and sets the refund rates. Each claim waits for the time at its own stop, and then goes to a clerk with its amount worked out. If a time is corrected, the settled claims that are now owed more are listed for a top-up.

The app grants amounts and lists each day's payments. It doesn't move money, or check a ticket against a record of sales. [NOTES.md](NOTES.md) has the rules and the open questions.

## Starting it

    ADMIN_EMAIL=you@example.com ADMIN_PASSWORD=a-long-password stet run --watch

Open http://127.0.0.1:8081 and sign in as that admin. Add a train under Timetables, set the Rates, and invite clerks and controllers from People, in the account menu. Passengers join by themselves, with a mailed code, which `stet run` prints. Any admin can demote or disable another. It needs Node 22.15 or later.

    stet prove --thorough && stet test --thorough --scripts    # checks everything below

## What's proved

For every mutation, by `State.rules` and `State.invariants` in src/state.stet:

- A ticket is settled on only one claim, and its top-ups go to that claim.
- An amount that was granted never goes down, and a payment is never changed or removed.
- Each settlement or top-up brings a ticket to just what its claim is assessed at, which is never more than the fare. The ticket's payments add up to that.
- Only a clerk or an admin decides a claim, and never their own. Only its passenger makes or withdraws it. What it says never changes, and once settled, rejected or withdrawn, it stays so.
- Only a controller or an admin changes timetables, times and rates. A corrected time stays in the log, with who corrected it and why.

For every input:

- A claim is assessed from the times logged for its own train, day and stop. It has no amount exactly when those are missing, or no rates were found for that day.
- Its percentage is that of the best band that its delay reaches, and its amount is that share of the fare, rounded up. A longer delay never earns less, and a train that wasn't late earns nothing.
- A delay that ends on the same day or the next is the minutes between the two clocks, counted through midnight.
- Apart from the rules, one function can look inside a saved claim, and it does so only for the claim's passenger and for staff. A claim's ticket and stop are also in indexes, which that doesn't cover.

The proofs take Stet's store and its calendar on trust.

## What's only tested

- That every claim that's owed more is listed, and that a proper claim or settlement is accepted. src/model.tests compares these with a plain model, on random steps.
- Finding a day's rates, putting a typed clock time on the right day, delays of over a day, and reading two spellings of a ticket number as one.
- That no reply gives a passenger anything of another's claim, except that its ticket has been settled.
- Clerks acting at once, screens that are out of date, lost replies, crashes and restarts.
- Timetables, accounts, and all that the page shows.

test/busy_season.py runs 2,000 claims through the built server. Run by hand with 50,000, finding those that are owed more took about 60 ms.

## Reading the code

Start with src/state.stet and src/rules.stet for the data and its rules, src/assessment.stet for what a journey is worth, and src/access.stet for who may do what. The other files in src/ export what the screens in site/src/ call.

The page uses Stet's look, data tables, dialogs, menus, tabs, toasts and icons. It leaves out the combobox, since a day has few trains and stops, and a phone's own picker suits them.

## Putting it online
Stet's pages are experimental, and `stet doc KNOWN.pages` lists their known bugs.

For a hosting service, run `stet release --verify --target x86_64-linux-gnu` and then `stet deploy docker`, which adds a Dockerfile and out/backup. Ship everything in out/, and give it these settings. `stet doc DEPLOY BACKUPS` has the rest.
- HOST=0.0.0.0 serves other machines, and PORT is 8080 by default. HOSTS lists the names that people call it by, separated by commas, such as notes.example.com or a router's nas.lan or nas.fritz.box. The server refuses any other, apart from an address or a local name such as localhost.
- STET_BEHIND_PROXY=https says that a proxy in front of it handles TLS. With no proxy, as on a local network, set it to `none`. Passwords and cookies then travel unencrypted.
- DATA is the folder that it saves in, which has to be on a disk that lasts. After the first start, set DATA_THERE=1, so that it won't start empty if that disk is missing. Back it up with `out/backup --from FOLDER --to NEW_FOLDER`, and never with cp.
- ADMIN_EMAIL and ADMIN_PASSWORD add an admin. Use an address that's yours, since its mail can reset the password. If no admin can sign in, a new address adds another.
- SMTP is the mail relay's HOST:PORT, and SMTP_LOGIN is user:password@HOST if it needs a login. MAIL_FROM is the sender's address, and SITE_URL is where a mail's links lead.
