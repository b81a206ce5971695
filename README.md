# Crew Ready to Join

A seafarer directory for a crewing agency. Enter a shipowner's request, and it works through 280
made-up service histories to shortlist those who are ready now, and then those who could be after a
renewal, with the earliest date for each. Keep a request as a berth, book someone for it, and sign
them on. It runs in the browser, with no server.

It's written in Stet, whose pages are experimental. It has been tried only in Chromium.

    stet run --watch    # serves it at http://127.0.0.1:8080, and needs Node 22.15 or later
    stet test           # some of the tests need Chromium
    stet prove
    stet release        # writes the site to site/dist

## What the owner decided

1. **Signing off isn't confirmed.** The record is the truth, and an extension has to be entered.
   Until it is, someone who has stayed aboard past their due-off day can be listed as ready.
2. **A contract that hasn't begun is refused as a service record,** since a booking isn't sea
   service. It's recorded by booking that person to a berth.
3. **Save questions an unlikely date,** and the officer chooses "Save anyway" or "Go back". That's a
   document that's valid through a later day than "Issued today" gives, or a record whose signing
   off or due-off day is more than 12 calendar months after its signing on. A Save that leaves the
   dates as they are on file isn't questioned, and dates on file count as they stand. A slip that
   stays inside these limits can't be told from the truth, and can list someone as ready.
4. **Sea time and its look back are measured today,** since an owner can only be shown days that
   have been served. So service counts that will be too old by the joining date, and days aboard
   between now and then don't.
5. **The margin runs from the day that the contract ends.** August 31, 2027 plus 6 months ends on
   February 29, and a month's margin then ends on March 29. A passport that expires then will do.
6. **A shared day stays with the record that began first.** For a promotion on board, the officer
   ends the old rank's record, or the days after it stay with the old rank. The present rank can be
   changed in the person's file, to any rank, and that changes no record or document.

## Using it

- **Fill in the request,** or start from a sample. The shortlist follows each change. Each row draws
  that person's leave, bookings and papers against the contract and its margin.
- **Drag across the columns,** or tap one, to see who would be ready if the joining date moved. A
  finger's date is taken when it's lifted. Scrolling, or a touch that's interrupted, never changes a
  request.
- **Click a name** for their sea time, service records and documents. There you can record a
  renewal, correct a contract or change their rank, and see their standing change. Closing the file
  puts the focus on their name, or on the screen's heading if that isn't showing.
- **Copy the shortlist** to paste into a message, or look through everyone under **Directory**. In
  the copy, a booking for another berth reads "Booked elsewhere", with its dates and no ship.

Changes are kept in this browser. The sample's dates are laid out around the day of the first visit,
and stay there. **Restore the sample** lays them out afresh around today.

## Berths and bookings

- **Keep this berth** saves a complete request that names its ship. **Berths** lists them by joining
  date, and then in the order kept. Opening one shows its shortlist. A request that then differs
  isn't that berth's, and alters it only on **Update the berth**. Only an unbooked berth can be
  updated or removed. On a berth's own shortlist, the button reads **Keep another like it**.
- **Update the berth** asks first if the ship's name or the rank would change, or if another tab has
  changed what the berth asks for since this request was last its own, even after a reload. It asks
  once, and gives each field that would change, with its saved and new values. "Go back" or Escape
  changes nothing, and "Update anyway" is refused if the berth has changed while the question was
  open. Any other update takes one press.
- **Book** is offered for exactly those who are ready, or could renew in time for the joining date.
  A booking holds them from then through the contract's end and 60 days of leave, whatever its
  status, until **Release** or **Sign on**. It never blocks a correction to their file.
- **A booking counts on every shortlist except its own berth's.** Someone is free for a start only if
  no booking holds a day from then through that contract's end and 60 days of leave. For a start
  after a booking, renewals begin once that booking's contract has ended.
- **Move the date** gives a booked berth a new joining date, from today through 2099, even when it's
  overdue. It keeps its person and the rest of its request, and its shortlist follows if that's open
  in this tab. Papers or leave that no longer fit don't stop a move, and the status shows them. A
  move is refused if the booking would then share a day with another of that person's.
- **On a booked berth's own shortlist, the columns show what a move would give.** Its own booking is
  no obstacle, and every other is. Choosing a column there moves only the mark, and the line above
  says whether the berth's person would be ready, could renew in time, or couldn't join then. The
  mark returns to the joining date when that changes or a berth is opened. Typing another date makes
  a different request, such as for that person's relief, where their booking counts.
- **Sign on,** from the joining date onward, replaces a booked berth with one service record.
- An action that another tab has made impossible is refused, with the reason. **Restore the sample**
  clears the berths.

A berth's status is the first of these that fits, and the tab counts those that are marked.

| Status | When | Counted |
|-|-|-|
| Overdue | The joining date has passed | Yes |
| Open | Nobody is booked | |
| Booked | The person is ready for it | |
| Renewal due | They can renew in time | Yes |
| At risk | They no longer qualify, aren't free, or can't renew in time | Yes |

These must always hold:

- No two of a person's bookings hold the same day, and no berth has two people, even with two tabs.
- Nobody is listed as ready, or given an earliest date, for a start that clashes with their booking
  for another berth.
- A booking never adds a day of sea time, and a berth says "Booked" only while its person is ready.
- A move changes that berth's joining date, and nothing else that's saved about any berth or person.
- No update replaces another tab's change, or a berth's ship or rank, without asking.
- On a booked berth's own shortlist, a column's counts are those that moving there would give. Where
  the move would be refused for another booking, its person isn't counted.
- Scrolling never changes a request.
- After a move, a berth says "Booked" only if its person is ready for the new date.

## The rules that it keeps

These are proved for every input, in site/src/rules and site/src/state/directory.stet.

1. **Overlapping records never count a day twice.** Someone's total sea time is exactly the number of
   days, in the years looked at and up to today, that are on at least one of their records. In the
   figures by rank or vessel type, each of those days counts for the record that began first.
2. **Someone is ready only if every required document stays valid through the contract's end and
   the owner's margin.** Those two dates are the right number of calendar months on.
3. **Nobody is listed as ready if their records put them aboard or on leave on the joining date.**
4. **Someone qualifies exactly when** they have the owner's rank and each minimum of sea time, and
   hold every required document, even an expired one. Nobody else is offered.
5. **Nobody of the berth's rank is left out.** Each is in just one of the four groups. Everyone who
   qualifies, is free and has papers that last is listed as ready. Those who qualify are in order of
   earliest date within their group.
6. **There's always an earliest date, and it really is the earliest** on which that person could be
   free with every required document either lasting or renewed. It's never in the past, or in a
   contract, leave or booking. For someone who's ready, it's never after the joining date.
7. **A row has just the renewals that its earliest date needs,** each with the first day on which
   that person could have a new document that lasts the voyage.
8. **The columns, the file and a row's drawing agree with the shortlist.**
   - Each column counts those who'd be ready for a request on that date, and those who could renew in
     time for it. On a booked berth's own shortlist, it counts as if that berth had moved there.
     Each person then stands as they would once the move was saved, and if another booking would
     refuse it, the berth's person isn't counted.
   - A file says "Lasts the voyage" only of a document that's valid through the margin's end.
   - In a drawing, "Papers valid" never covers leave, a contract, or a day past a required document's
     expiry. "Renewing" never starts sooner than the slowest renewal has to. "Booked" covers just the
     days that a booking for another berth holds.
9. **What's entered reaches the file as it is.** A request or a service record is accepted exactly
   when it's complete and its dates are allowed, and keeps its dates, figures and choices. A record
   or a document is filed exactly when what's on file is still what the officer saw and rule 10
   allows it, and that keeps all of the person's others. Putting a record back never replaces a
   newer one.
10. **A new, unlikely date is filed only if it's confirmed,** and then just as it's given. Exactly
    the dates that the owner's third decision calls unlikely are held back, unless they're on file
    already. That confirming one takes a press of "Save anyway" is only tested.
11. **Changing a rank changes nothing else,** about that person or anyone else. It's filed exactly
    when the rank on file is still the one that the officer saw.
12. **No two of a person's bookings hold the same day, and no berth has two people.** That's proved of
    every change that the page makes. What's saved is checked each time it's read, and if it breaks
    this rule, the page says that it couldn't be read and shows the sample.
13. **Nobody is listed as ready, or given an earliest date, for a start that clashes with their
    booking for another berth.** In rules 5 to 8, someone with such a clash isn't free, and a
    renewal waits until any earlier booked contract has ended. No booking adds a day of sea time.
14. **Booking, releasing, updating or removing a berth changes no other,** and a refusal changes
    nothing. Each is done exactly when it's allowed and the saved berth is still the one that this
    tab has. Booking is allowed for exactly those who are ready or could renew in time, and an
    update has to meet rule 20. The list is in order of joining date, and then as kept.
15. **A berth's status is the first in the table that fits.** It's "Booked" only while its person is
    ready. If they aren't, it always has a status that the Berths tab counts.
16. **Signing on removes that berth and gives its person one record,** with its ship, type, rank and
    dates and 60 days of leave. Nothing else changes about anyone, and it's refused before the
    joining date, or once the berth has gone.
17. **A move changes that berth's joining date, and nothing else that's saved** about any berth or
    person. It's made exactly when the berth is booked, is still just as the officer saw it, and
    wouldn't share a day with another of that person's bookings. A refusal changes nothing. The check
    on the new date passes exactly those from today through 2099. That the form makes this check is
    only tested.
18. **After a move, a berth says "Booked" only if its person is ready for the new date:** they
    qualify, are free then, and have papers that last through the new margin's end.
19. **A request is the same as a berth's exactly when** it names the same ship, requires the same
    documents, counts time on the same types, and agrees in every other field.
20. **An update has to be confirmed exactly when** it would change the berth's ship or rank, or the
    saved berth isn't known to be the same as when the request was last its own. That each tab keeps
    that note rightly, and that confirming takes a press of "Update anyway", are only tested.

Where the proofs stop:

- They're about the values that the rules return. That the page gives them the right values, and
  draws what they answer, is only tested.
- They take one change at a time. If two tabs save at once, one's change can still be lost.
- They say nothing of a call that panics. Finding the contract's end, the margin's end, the years
  looked at and an earliest date are proved never to.
- They take each document's days to renew and its term from the table below, and calendar dates from
  Stet's own library.
- A record's "Days counted" is proved for all the records that have its id. That no two of someone's
  records share an id in the sample is only tested.

These are only tested:

- The figures in the table below, and that the forms offer every rank, ship type, document, contract,
  margin and look back.
- That an action works on what's saved at that moment, even in a tab that hasn't heard of it, and the
  reason that a refusal gives.
- That the form shows what rule 19 compares, and which berth a tab last opened.
- That an open shortlist follows its berth's move, and that the copied shortlist names no other
  ship.
- What a status says after its name: the number ready, the documents and their days, and the risks.
- The order of those who share a date, and of those who are ruled out.
- The count of a record's repeated days, the drawings apart from what rule 8 says, and the
  directory's other columns.
- That the sample's dates stay put, that each tab keeps its request, and that a row's words never
  advise a renewal that wouldn't last.
- Where the focus goes when a file or a move's form closes, or a berth's button has done its
  job.
- That scrolling changes no request, which column a finger or the mouse chooses, where the mark goes,
  and what the line above the columns says of a berth's person. Touch is only emulated.
- The fields and values that an update's question gives.
- The forms, saving, removing, two tabs at once, and all that the page draws or copies. Page tests
  read those figures back from a small directory, and compare them with answers that were worked out
  by hand. One finds everyone of the berth's rank on the page, in a directory of 280.

The limits on dates, months and leave are checked as the page runs, when a form or a save is read.

## What was decided where the brief is silent

- The days of signing on and off both count, and a month of sea time is 30 days.
- If two records began together, their shared days go to the one that was filed first.
- Only people who now hold the berth's rank are considered.
- Leave starts on the day after signing off.
- A 9-month contract from March 22 ends on December 22. It can be 1 to 12 months, and the margin 0
  to 6. A document is valid on its expiry date.
- A document that was never held rules someone out, since a first issue isn't a renewal.
- Renewals can start today, or once someone is ashore, and go on side by side, even during leave.
  For a joining that's far off, one waits until the new document would last, and the row says so.
- Someone who would join late still serves a whole contract, so their papers have to last longer.
- Those who qualify but aren't free get a third group, also with their earliest dates.
- Each tab keeps a request of its own, and a new tab starts from the one that was last changed. A
  sample that replaces an entered request has an Undo.
- If another tab has changed or removed what a form was opened on, Save shows that and asks first.
  An unlikely date is questioned before that, and is new if it isn't on file at that moment, even in
  a form that wasn't touched.
- Cancel, Escape or a reload drops a half-filled form, and a click outside doesn't.
- Undo puts back a removed document or record, unless a newer one has been saved since. Its dates
  aren't questioned.
- A name under "Ruled out" counts as showing only while that group is unfolded.

For berths:

- A request is a berth's if that berth was the last to be kept or opened in this tab, and the form
  shows just what the berth's would. The order of documents and types doesn't count, and nor do
  spaces around the ship's name. Changing it back makes it the berth's again. A reload keeps that,
  and so does a new tab.
- On a request that has left a booked berth, the columns count its person as booked on every day
  that wouldn't make it the berth's again. A drag that begins there carries the request on past that
  day, while a key or a tap that lands on it gives the berth's own shortlist.
- The mark on a booked berth's columns also returns to the joining date on a reload, after a look at
  another screen, or when the request leaves the berth or the booking is released.
- Opening a berth has an Undo if it replaces an entered request, and removing one always does.
  Release and Sign on don't ask, and have no Undo.
- An overdue berth has no shortlist, like any request whose date has passed. It can still be signed
  on, moved or released, or if it's unbooked, given a new date or removed.
- Sign on is offered whatever the status. It's refused for a contract that would end after 2099,
  which no record can hold.
- Any action is refused on a berth that another tab has changed since this one drew it. The page
  then shows it as it is now. For a move or an update's question, that's since it was opened. A berth
  that has been changed and changed back counts as unchanged.
- An update that would be refused isn't questioned first. This tab's own move doesn't make it ask.
  It does ask if the request was brought back by Undo after this tab had updated the berth, or was
  saved, already differing, by a version of the page that kept no note of the berth.
- If a move is refused for the person's other booking, the form names that booking, and stays open
  for another date. Nothing else about the person stops a move, even being aboard. A move has no
  Undo.
- A request that has left its berth doesn't offer Move the date, and doesn't follow a move. Nor does
  another tab's request, which then differs from the berth, and offers "Back to the berth".
- In the directory, someone at home who has a booking is "Booked", and "Free from" is after their
  last booking, though a short contract may fit before it.
- A row draws a booking over any leave that it overlaps, and as an arrow if it's past the chart's
  edge.
- A file that's opened from the list of berths is measured against that row's berth.
- If two tabs save within a few milliseconds, one's change can be lost, since the browser has no
  lock. What's left still keeps rule 12.

How long a renewal takes and lasts is made up. A new document's term begins on the day of issue.

| Document | Days to renew | Days it lasts |
|-|-:|-:|
| Passport | 14 | 3,650 |
| Seaman's book | 10 | 3,650 |
| Certificate of competency | 30 | 1,825 |
| Basic safety training | 7 | 1,825 |
| Medical certificate | 3 | 730 |
| Oil, chemical or gas tanker endorsement | 14 | 1,825 |
| US crew visa | 45 | 1,825 |

## Limits

- A move doesn't question a mistyped year.
- "Overdue" doesn't say whether the berth's person could still go, and **Sign on** doesn't check.
- **Release** can't always be put right, since someone who can no longer renew in time has no "Book".
- A new ship type keeps the old type's documents and similar types. The copied shortlist names
  neither the types that were counted nor the documents that were checked.
- "Required" finds a document only by its short name, such as "Gas endorsement". Backspace in that
  field, once it's empty, drops a required document, with no Undo.
- A certificate of competency has no grade, so a promotion doesn't call for a new one.
- "Remove" in a form doesn't ask about another tab's change, as Save does. Undo brings back the newer
  one.
- A screen reader calls the slider "Move the joining date" even where it moves only the mark.
- On a phone, the longest update question opens scrolled past the ship's name.

## The code

In site/src, rules/ has the plain functions and their claims, with the longer lemmas in
rules/proofs. sample/ makes up the people, state/ keeps them and the berths, and views/ draws them.
Each file's tests are beside it.

It uses Stet's look, data table, dialogs, tabs, toasts, tooltips, MultiSelect, avatars and icons.
The shortlist is a plain list and not a data table, since its order is part of the answer and
mustn't be sorted away. extra/undo isn't used, because going back to an earlier directory would
erase another tab's changes, so a removal has an Undo of its own. There's no part for charts.
