# Crew Ready to Join

A seafarer directory for a crewing agency. Enter a shipowner's request, and it works through 280
made-up service histories to shortlist those who are ready now, and then those who could be after a
renewal, with the earliest date for each. It runs in the browser, with no server.

It's written in Stet, whose pages are experimental. It has been tried only in Chromium.

    stet run --watch    # serves it at http://127.0.0.1:8080, and needs Node 22.15 or later
    stet test           # some of the tests need Chromium
    stet prove
    stet release        # writes the site to site/dist

## Using it

- **Fill in the request,** or start from a sample. The shortlist follows each change. Each row draws
  that person's leave and papers against the contract and its margin.
- **Drag across the columns** to see who would be ready if the joining date moved.
- **Click a name** for their sea time, service records and documents. There you can record a
  renewal or correct a contract, and see their standing change.
- **Copy the shortlist** to paste into a message, or look through everyone under **Directory**.

Changes are kept in this browser. Until the first one, the sample's dates are laid out around today.

## The rules that it keeps

These are proved for every input, in site/src/rules. A proof says nothing of a call that panics.

1. **Overlapping records never count a day twice.** Someone's total sea time is exactly the number of
   calendar days, in the years looked at, that are on at least one of their records. Each day is
   credited to just one record, so no figure by rank or vessel type can have it twice.
2. **Someone is ready only if every required document stays valid through the contract's end and
   the owner's margin.**
3. **Nobody who's aboard or inside their promised leave on the joining date is listed as ready.**
4. **Nobody is left out.** Everyone who qualifies, is free and has papers that last is listed as
   ready, and everyone else who qualifies is in one of the next two groups. Each is in order of date.
5. **An earliest date really is the earliest** on which that person could be free with every
   required document either lasting or renewed. It's never in the past, or in a contract or leave.

These are only tested:

- Adding calendar months, to find the contract's end and the margin's. Rules 2 and 5 rely on that.
- Who qualifies: which records count toward each of the owner's minimums, how far back they go, and
  which of two records gets a shared day.
- That the search for an earliest date always finds one, and the date shown for each renewal.
- The forms, saving, and all that the page draws or copies. Page tests read those figures back from a
  small directory, and compare them with answers that were worked out by hand.

## What was decided where the brief is silent

- The days of signing on and off both count, and a month of sea time is 30 days. Service counts up
  to today, and a look back of some years is measured from today too.
- A day on two records goes to the one that began first. So for a promotion on board, end the old
  rank's record there, or the days after it stay with the old rank.
- Only people who now hold the berth's rank are considered.
- Leave starts on the day after signing off. Someone is taken to have left on their record's last
  day, so if a contract is extended, its record has to be changed.
- A 9-month contract from March 22 ends on December 22. It can be 1 to 12 months, and the margin 0
  to 6. A document is valid on its expiry date.
- A document that was never held rules someone out, since a first issue isn't a renewal.
- Renewals can start today, or once someone is ashore, and go on side by side, even during leave.
  How long each takes and lasts is made up, in site/src/rules/trade.stet.
- Someone who would join late still serves a whole contract, so their papers have to last longer.
- Those who qualify but are aboard or on leave get a third group, also with their earliest dates.

## The code

In site/src, rules/ has the plain functions and their claims, sample/ makes up the people, state/
keeps them, and views/ draws them. Each file's tests are beside it.

It uses Stet's look, data table, dialogs, tabs, toasts, tooltips, MultiSelect, avatars and icons.
The shortlist is a plain list and not a data table, since its order is part of the answer and
mustn't be sorted away. extra/undo isn't used, because going back to an earlier directory would
erase another tab's changes, so a removal has an Undo of its own. There's no part for charts.
