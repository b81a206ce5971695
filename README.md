# Crew Ready to Join

This page helps an officer at a crewing agency to find someone for a job on a ship. The officer
enters the shipowner's request, and the page works through 280 made-up service histories. It
shortlists those who are ready now, and then those who could be after renewing a document, with the
earliest date for each. The officer can then book one of them, and sign them on when the day comes.

The page runs in the browser with no server, and keeps its changes in that browser.

## Running it

It's written in Stet, whose pages are experimental, and has been tried only in Chromium.

    stet run --watch    # serves it at http://127.0.0.1:8080, and needs Node 22.15 or later
    stet test           # runs the tests, some of which need Chromium
    stet prove          # proves the claims
    stet release        # writes the site to site/dist

## The words that it uses

- A **request** is what the shipowner asks for: a rank on a ship, a joining date, a contract's
  length, some sea time and some documents. Its **look back** is how many years of service count.
- The **margin** is the number of months for which the documents have to stay valid after the
  contract has ended.
- A **berth** is a request that the officer has kept, so that one person can be booked for it. While
  the request in the form still matches the berth, the shortlist is that berth's **own**.
- **The columns** are the chart above the shortlist. It has a column for each day of twelve weeks,
  which shows how many people could go if that were the joining date. A **mark** stands on one
  column, and the **line** above the chart gives that column's figures.
- A person's **file** has their sea time, service records and documents.

## From a request to a booking

The sample's dates are laid out around the day of your first visit, and then stay put. So unless
this is that visit, go to **Directory**, press **Restore the sample** and then **Restore**. That
lays them out around today, and clears your changes and berths. These steps then work on any day.

1. Under **Shortlist**, press the sample **Tanker**. (On a phone, press **Change the request**
   first.) It asks for a second engineer to join MT Luzon Star three weeks from today, for 9 months,
   with a margin of 3.
2. Read the shortlist. Efren Tolentino, Gemma Dalisay and Maricel Fajardo are under "Ready to join".
   Benjie Magbanua is the first under "Ready after a renewal", with 18 days to spare.
3. Press **Keep this berth**. The berth is "Open", with 3 ready, and rows now offer **Book**.
4. Press **Book** in Efren Tolentino's row. The page says that he has this berth, and it's "Booked".
5. Go to **Berths**, which lists MT Luzon Star with his name. From the joining date on, that row
   offers **Sign on**.

The shortlist follows each change to the request, and each row draws that person's leave, bookings
and papers against the contract and its margin. Drag across the columns, or tap one, to try another
date. Click a name to open that file, where you can record a renewal, correct a contract or change a
rank. **Copy the shortlist** gives you text for a message, and **Directory** lists everyone.

## What's proved, and what's only tested

Stet proves the page's calculations for every input. That covers the sea time, who is in each group
of the shortlist, the earliest dates, the columns' counts and a berth's status. It also covers when
a file or a berth may be changed, and that the change touches nothing else. These are the numbered
rules below.

All that happens in the browser is only tested. That includes giving the calculations the right
values, and drawing or copying their answers. It also includes the forms and their choices, saving
and removing, the words of refusals and questions, the focus, the pointer, and two tabs at once.
Page tests read the figures back from a small directory, and compare them with answers that were
worked out by hand. One finds everyone of the rank in a directory of 280, and one follows the
example above. Touch is only emulated.

The proofs also stop at these points:

- They take one change at a time, so they say nothing of two tabs that save at once.
- They say nothing of a call that panics. Finding the contract's end, the margin's end, the years
  looked at and an earliest date are proved never to.
- They take calendar dates from Stet's own library, and each document's days from the table under
  "Renewals", whose figures are only tested.
- A record's "Days counted" is proved for all the records that have its id. That no two of someone's
  records share an id in the sample is only tested, and so is the count of its repeated days.
- The order of people who share a date or are ruled out, the directory's other columns, and whatever
  rule 8 doesn't say of a drawing are only tested.
- The limits on dates, months and leave are checked as the page runs, when a form or a save is read.

## The rules

A numbered rule is proved, and you should take one with a bullet as only tested. **What's in bold
must always hold.** Those marked (owner) were decided by this project's owner, and the rest of what
the brief leaves open was decided here.

### Sea time

1. **Overlapping records never count a day twice, and a booking never adds a day.** Someone's sea
   time is exactly the number of days, in the look back and up to today, that are on at least one of
   their records. By rank or vessel type, each of those days counts for the record that began first.

- The days of signing on and off both count, and a month of sea time is 30 days. If two records
  began together, their shared days go to the one that was filed first.
- Rule 1 holds for a promotion on board too, so the officer ends the old rank's record, or the days
  after the promotion stay with the old rank (owner).
- Sea time and its look back are measured today, since a shipowner can only be shown days that have
  been served (owner). So service counts that will be too old by the joining date, and days aboard
  between now and then don't.

### The shortlist

2. Someone qualifies exactly when they now hold the request's rank, have each minimum of sea time,
   and hold every required document, even an expired one. Nobody else is offered, since a first
   issue isn't a renewal.
3. **Someone is ready only if every required document stays valid through the contract's end and the
   margin.** A document is valid on its expiry date. The contract and the margin are counted in
   calendar months, so 9 months from March 22 end on December 22.
4. **Nobody is listed as ready, or given an earliest date, unless they're free then.** Their records
   mustn't put them aboard or on leave, which starts on the day after signing off. And no booking
   may hold a day from that start through the contract's end and 60 days of leave. A booking counts
   on every shortlist except its own berth's.
5. Everyone of the rank is in just one of four groups: ready, ready after a renewal, qualified but
   not free, and ruled out. Everyone who qualifies, is free and has papers that last is ready. The
   first three groups are in order of earliest date.
6. Everyone who qualifies has an earliest date, which really is the first on which they could be
   free with every required document either lasting or renewed. It's never in the past, and for
   someone who's ready, it's never after the joining date. Someone who would join late still serves
   a whole contract, so their papers have to last longer.
7. A row has just the renewals that its earliest date needs, each with the first day on which that
   person could have a new document that lasts the voyage. Renewals can start today, or once they're
   ashore and any earlier booked contract has ended, and go on side by side, even during leave.
8. A file says "Lasts the voyage" only of a document that's valid through the margin's end. In a
   row's drawing, "Papers valid" never covers leave, a contract, or a day past a required document's
   expiry. "Renewing" never starts sooner than the slowest renewal has to, and "Booked" covers just
   the days that a booking for another berth holds.

- A contract can be 1 to 12 months, and the margin 0 to 6.
- The margin runs from the day that the contract ends (owner). August 31, 2027 plus 6 months ends on
  February 29, and a month's margin then ends on March 29.
- Signing off isn't confirmed (owner). The record is the truth, so until an extension is entered,
  someone who has stayed aboard past their due-off day can be listed as ready.
- A row draws a booking over any leave that it overlaps, and as an arrow if it's past the row's
  edge.
- In the copied shortlist, a booking for another berth reads "Booked elsewhere", with its dates and
  no ship.
- In the directory, someone at home who has a booking is "Booked", and "Free from" is after their
  last booking, though a short contract may fit before it.

### Renewals

How long a renewal takes and lasts is made up. A new document's term begins on the day of issue. For
a joining that's far off, a renewal waits until the new document would last, and the row says so. A
row's words never advise one that wouldn't last.

| Document | Days to renew | Days it lasts |
|-|-:|-:|
| Passport | 14 | 3,650 |
| Seaman's book | 10 | 3,650 |
| Certificate of competency | 30 | 1,825 |
| Basic safety training | 7 | 1,825 |
| Medical certificate | 3 | 730 |
| Oil, chemical or gas tanker endorsement | 14 | 1,825 |
| US crew visa | 45 | 1,825 |

### Forms and files

9. A request or a service record is accepted exactly when it's complete and its dates are allowed,
   and keeps its dates, figures and choices.
10. A record, a document or a rank is filed exactly when what's on file is still what the officer
    saw, and rule 11 allows it. Filing a record or a document keeps all of the person's others.
    Changing a rank changes nothing else, about that person or anyone else.
11. An unlikely date that isn't on file already is filed only if it's confirmed, and then just as
    it's given. That's a document that's valid through a later day than "Issued today" gives, or a
    record whose signing off or due-off day is more than 12 calendar months after its signing on
    (owner).
12. Putting back a removed record never replaces a newer one.

- A contract that hasn't begun is refused as a service record, since a booking isn't sea service
  (owner). It's recorded by booking that person to a berth.
- The present rank can be changed to any other (owner).
- Save asks about an unlikely date first, with "Save anyway" or "Go back". It asks even in a form
  that wasn't touched, if the date is no longer on file. Dates on file count as they stand.
- If another tab has changed or removed what a form was opened on, Save then shows that, and asks.
- Cancel, Escape or a reload drops a half-filled form, and a click outside doesn't.
- Removing a record or a document has an Undo, which doesn't question its dates. A document that has
  been saved since then stays, as a record does.
- A file that's opened from the list of berths is measured against that row's berth, and has no
  verdict while the berth is overdue.
- Closing a file puts the focus on that person's name, or on the screen's heading if the name isn't
  showing. A name under "Ruled out" shows only while that group is unfolded.

### A request and its berth

13. A request is its berth's exactly when it names the same ship, requires the same documents,
    counts time on the same types, and agrees in every other field. The order of documents and types
    doesn't count, and nor do spaces around the ship's name.
14. **No update replaces another tab's change, or a berth's ship or rank, without asking.** It has
    to be confirmed exactly when it would change the ship or the rank, or the saved berth isn't
    known to be the same as when the request was last its own. An update that would be refused isn't
    questioned first. That each tab keeps that note rightly, and that confirming takes a press of
    "Update anyway", are only tested.

- Each tab keeps a request of its own, along with the berth that was last kept or opened there,
  which is the one that rule 13 compares it with. A reload keeps both, and a new tab starts from the
  request that was last changed.
- "Keep this berth" saves a complete request that names its ship. On a berth's own shortlist, the
  button reads "Keep another like it".
- Opening a berth shows its shortlist. A request that then differs alters the berth only on "Update
  the berth", and offers "Back to the berth". It's the berth's again once the form shows just what
  the berth's would.
- A sample or an opened berth that replaces an entered request has an Undo.
- An update asks once, and gives each field that would change, with its saved and new values. "Go
  back" or Escape changes nothing. An update that needs no question takes one press.
- A reload doesn't stop an update from asking, and this tab's own move doesn't make it ask. It does
  ask if Undo brought the request back after this tab had updated the berth. It also asks if the
  request was saved, already differing, by a version of the page that kept no note of the berth.

### Berths and bookings

15. **No two of a person's bookings hold the same day, and no berth has two people, even with two
    tabs.** A booking holds its person from the joining date through the contract's end and 60 days
    of leave, whatever its status. This is proved of every change that the page makes. What's saved
    is also checked each time it's read, and if it breaks this rule, the page says that it couldn't
    be read and shows the sample.
16. Booking, releasing, updating, removing, moving or signing on changes no other berth, and a
    refusal changes nothing. Each is done exactly when it's allowed and the saved berth is still
    just as the officer saw it, so one that has been changed and changed back counts as unchanged.
    Only an unbooked berth can be booked, updated or removed, and only a booked one can be released,
    moved or signed on. An update also has to name its ship, and meet rule 14.
17. Booking is allowed for exactly those who are ready, or could renew in time for the joining date.
18. **A move changes that berth's joining date, and nothing else that's saved** about any berth or
    person. It's allowed unless the booking would then share a day with another of that person's, so
    their papers, their leave or being aboard don't stop it. The check on the new date passes
    exactly those from today through 2099. That the form makes this check is only tested.
19. Signing on replaces the berth with one service record for its person, with its ship, type, rank
    and dates and 60 days of leave. Nothing else changes about anyone. It's allowed from the joining
    date on, whatever the status, unless the contract would end after 2099, which no record can
    hold.
20. The berths are listed by joining date, and then in the order that they were kept.
21. A berth's status is the first in this table that fits. **It's "Booked" only while its person is
    ready, which after a move means ready for the new date.** If they aren't, it always has a status
    that the Berths tab counts.

| Status | When | Counted |
|-|-|-|
| Overdue | The joining date has passed | Yes |
| Open | Nobody is booked | |
| Booked | The person is ready for it | |
| Renewal due | They can renew in time | Yes |
| At risk | They no longer qualify, aren't free, or can't renew in time | Yes |

- After its name, a status gives the number ready, the documents and their days, or the risks.
- "Book" is offered to just those whom rule 17 allows, and a booking never blocks a correction to
  their file.
- An action works on what's saved at that moment, even in a tab that hasn't heard of a change. The
  officer saw the berth as this tab last drew it, or as it was when a move's form or an update's
  question was opened. A refusal gives its reason, and the page then shows the berth as it is now.
- Removing a berth has an Undo. Release and Sign on don't ask first, and they and a move have no
  Undo.
- An overdue berth has no shortlist, like any request whose date has passed. It can still be signed
  on, moved or released, or if it's unbooked, given a new date or removed.
- If a move is refused for the person's other booking, the form names that booking, and stays open
  for another date.
- A berth's own shortlist follows a move that's made in its tab. A request that has left its berth
  doesn't offer "Move the date", and doesn't follow. Nor does another tab's, which then differs from
  the berth.
- When a move's form closes or a berth's button has done its job, the focus goes to that button, the
  person's name or the screen's heading.

### The columns

22. Each column counts those who'd be ready for a request on that date, and those who could renew in
    time for it. So on a request that has left a booked berth, that berth's person counts as booked
    on every day that wouldn't make the request the berth's again.
23. **On a booked berth's own shortlist, a column's counts are those that moving there would give.**
    Its own booking is no obstacle, and every other is. **Where the move would be refused for
    another booking, its person isn't counted.**

- Choosing a column changes the request's joining date. The mouse chooses as it goes, and a finger's
  date is taken when it's lifted. **Scrolling never changes a request,** and nor does a touch that's
  interrupted.
- On a booked berth's own shortlist, choosing a column moves only the mark. The line then says
  whether the berth's person would be ready, could renew in time, or couldn't join then. Typing
  another date makes a different request, such as for that person's relief.
- That mark returns to the joining date when the date changes, a berth is opened, the request leaves
  the berth or the booking is released. It also returns on a reload, or after a look at another
  screen.
- On a request that has left a booked berth, a drag carries the request on past the berth's date. A
  key or a tap that lands on that date gives the berth's own shortlist.

## Limits

- If two tabs save within a few milliseconds, one's change can be lost, since the browser has no
  lock. What's left still keeps rule 15.
- A mistyped date that rule 11 doesn't call unlikely can't be told from the truth, and can list
  someone as ready. A move doesn't question a mistyped year at all.
- "Overdue" doesn't say whether the berth's person could still go, and "Sign on" doesn't check.
- "Release" can't always be put right, since someone who can no longer renew in time has no "Book".
- A new ship type keeps the old type's documents and similar types. The copied shortlist names
  neither the types that were counted nor the documents that were checked.
- "Required" finds a document only by its short name, such as "Gas endorsement". Backspace in that
  field, once it's empty, drops a required document, with no Undo.
- A certificate of competency has no grade, so a promotion doesn't call for a new one.
- "Remove" in a form doesn't ask about another tab's change, as Save does. Undo brings back the
  newer one.
- A screen reader calls the slider "Move the joining date" even where it moves only the mark.
- On a phone, the longest update question opens scrolled past the ship's name.

## The code

The code is in site/src, and each file's tests are beside it.

- rules/ has the plain functions and their claims, with the longer proofs in rules/proofs. There a
  complete request is a `Vacancy`, and relation.stet alone decides whether it's its berth's.
- state/ keeps what the page knows. directory.stet has the people and the berths, and
  tab_request.stet has the tab's request.
- views/ draws the page, and sample/ makes up the people.
- The page tests share their people and steps in office.tests, and read the page back through
  readings.tests.

It uses Stet's look, data table, dialogs, tabs, toasts, tooltips, MultiSelect, avatars and icons.
The shortlist is a plain list and not a data table, since its order is part of the answer and
mustn't be sorted away. extra/undo isn't used, because going back to an earlier directory would
erase another tab's changes, so a removal has an Undo of its own. There's no part for charts.
