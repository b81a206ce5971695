# Reviews

## January 9, 2027, at f5f1a21

One bug was found. Today is March 1, 2027 below, unless it says otherwise, and the people and
"Luzon" are those of TICKET.md.

### The bug: "Update the berth" undoes another tab's update, without a word

**Input.** Ana's medical runs through April 30, 2028.

1. In one tab, keep Luzon, and open a second tab on it.
2. In the first, change the joining date to March 29, and don't update yet.
3. In the second, change the margin from 3 months to 6, and press "Update the berth". Ana now needs
   a renewal.
4. Any time later, press "Update the berth" in the first, and book Ana.

**The right answer.** Step 4 is refused with the reason, or asks first, or keeps the margin of 6.
The first tab's change was begun on a berth that has since been changed. The owner has ruled that no
Save replaces another tab's work without asking, and a move that was begun like this is refused.
README.md refuses only what has changed "since this one drew it", but this tab never draws the
margin that it's about to replace.

**What it did.** The first tab's note ("This request differs from the berth that you opened…") was
the same before and after step 3. Step 4 said "The berth is updated.", with no Undo, and put the
margin back to 3. The berth then said "Booked", though the shipowner needs papers through June 29,
2028.

### For the owner to decide

README.md names or allows each of these. Each was tried, and could hurt someone.

1. **On a booked berth, "If the joining date moves" isn't what "Move the date" would give.** With
   Ana booked for Luzon, March 29 shows 1 ready, and her row says "329 days late", because of her
   booking for this very berth. Move it there, and 2 are ready, and she's "Booked". An officer who
   looks before moving is told that the ship would lose its engineer.
2. **A move doesn't question a mistyped year.** March 29, 2028 for 2027 is taken, and the berth still
   says "Booked". Ana is then ready for another ship on March 29, 2027. 2072 is taken too.
3. **"Overdue" hides that someone can't go, and "Sign on" doesn't ask.** With Dan booked, whose visa
   has expired, on March 25 the row says only that the date was 3 days ago. "Sign on" is right beside
   "Move the date". One press files a record from March 22, and the berth is gone, with no Undo.
4. **"Release" can't always be put right.** It has no Undo, and on March 20 a released Cy has no
   "Book", though moving the berth to March 23 would have kept him.
5. **A move onto the person's other booking is refused,** which the ticket doesn't list. With Ana
   also booked from February 28, 2028, Luzon moves to March 29 but not March 30, where only her leave
   would overlap. The officer has to move or release one of them first.
6. **Two tabs that save at once can lose a change.** Two berths were moved 0 to 10 ms apart. Both tabs
   said that it was done, and only one was saved. At 50 ms, both were. One officer is unlikely to
   manage that.

### What was tried, and held

All of it was done on the served page, in Chromium.

- 240 random moves in 60 random directories, against a model written apart from the code. They were
  aimed at the edges of other bookings, and began on month ends and February 29, in three time zones.
  Each refusal, saved berth, status, group, earliest date and figure of sea time agreed, and no copied
  shortlist named another ship.
- Dates typed by key: half erased, February 30, a five-digit year, and December 31, 2099. A move's
  form that's left open over midnight, and a move past the person's other booking.
- A move's form that's open while another tab moves, releases, signs on or restores the sample.
- Double clicks on Sign on, Release, Move and Back to the berth. Removing a booked person's document
  or record, and undoing that. Getting back a replaced request after a move.
- Full storage, and saved data with a person booked twice or a stranger booked. The page says so.
- Ships' names that are markup, non-Latin or only wide spaces. 280 booked berths, a move from the
  list's second page, and a phone that's 360 pixels wide.

## January 9, 2027, at f44157e

This second review looked at the request's form, touch, the files and the directory. It found two
more bugs. The code hasn't changed since the first, so that bug still stands. Today is March 1, 2027
below.

### Bug 1: on a phone, scrolling down to the shortlist changes the joining date

**Input.** The directory has the four people of TICKET.md, and Fe. She's like Ana, but is also aboard
from September 1, 2026 through April 15, 2027, with 10 days of leave.

1. Open the page on a touch screen of 390 by 800. The request joins on March 22, and Fe is under
   "Aboard, on leave or booked".
2. Put a finger on the columns, at x 300 and y 490, and swipe straight up to scroll to the names.

This was seen with Chromium's emulated touch, and not on a real phone.

**The right answer.** The page scrolls, and the request still joins on March 22. README.md moves the
date on a drag *across* the columns, and this finger never moved sideways. The columns lie across
the lower middle of the first screen, where a thumb lands, and the names are below them.

**What it did.** The page scrolled, and the joining date became May 9, the column that the finger
landed on. Fe, who's at sea on March 22, was listed as "Ready to join". There was no message and no
Undo. The chart shows the new date, but the swipe is taking it off the screen, and the request is
folded away. Every swipe that began on the columns did this, giving dates from March 2 to May 22, and
one that began below them didn't. With the sample's people:

- May 9 was still there after a reload.
- On an open berth's shortlist, the swipe took away every "Book", and offered "Update the berth".
- On a booked berth's, it moved the berth's own person to "Aboard, on leave or booked".

### Bug 2: a request that's changed back isn't its berth's again

**Input.** With the sample's people, and the request that the page opens on:

1. Change "Ship type" to Chemical tanker. "Also counts as the ship's type" is now empty.
2. Keep the berth, and book Efren Tolentino. It's "Booked".
3. Add Gas carrier to "Also counts as the ship's type", and take it out again.

**The right answer.** This is the berth's shortlist again, with Efren ready and marked as booked.
Every field is as it was in step 2, and README.md says "Changing it back makes it the berth's again".
It does so if step 1 is left out.

**What it did.** It said "This request differs from the berth that you opened", also after a reload,
and had no "Move the date" or "Release". Efren was under "Aboard, on leave or booked", 336 days late
for his own ship. Nothing saved about the berth was lost, and "Back to the berth" put it right.

### For the owner to decide

Each of these was tried, and could hurt someone. They're numbered on from the first review's.

7. **"Update the berth" can replace a berth with another ship's, with no question or Undo.** Keep
   Luzon, and go on to the next request, such as the Bulker sample. "Update the berth" is then the
   first button, near "Keep this berth". One press leaves MV Cape Bolinao, and no Luzon.
8. **A new ship type keeps the old type's requirements.** Change just the type to Gas carrier, and two
   people are ready who have never served on one and have no gas endorsement. The form shows why, but
   the copied shortlist doesn't. It tells the owner "On type: 67 mo 3 d", all of it on chemical
   tankers, and names neither the types counted nor the documents checked.
9. **"Required" doesn't find a document by the name that files give it.** "Gas tanker endorsement"
   has "No matches", since it's "Gas endorsement" there. The words stay in the field after Enter or
   Tab, and the document isn't required. Also, each Backspace too many in that field drops a required
   document, with no Undo.
10. **A promotion needs no new certificate.** Change Ana's rank to Master, and she's ready for a
    master's berth that asks for no time in rank, on her second engineer's certificate of competency.
11. **"Remove" in a form doesn't ask about another tab's change, as Save does.** With Cy's medical
    open at June 1, 2027, another tab renews it. "Remove" takes away the new one, which this form
    never showed. Undo does bring that one back.

### What was tried, and held

All of it was done on the release build, in Chromium.

- 30 random requests, each on a directory of 12 with overlapping, tied and one-day records, against a
  model that counts day by day. It covered each look back, similar types and February 29. The groups,
  the copied dates and figures, 360 rows of the directory, and the sea time and days counted in 90
  files all agreed.
- Minimums and leave that are blank, fractional, negative or too large. Joining years from 2 to
  275760, over a reload. A joining date in 2099 draws in under a second.
- The directory's search, with and without accents, and each column's order, both ways. Files of up
  to 80 records, on a desktop and a phone. Eight browser languages.
- Escape through a question, its form and the file. Enter twice on an unlikely date and on "Restore
  the sample". Undo of a removed document after a newer one was saved.
- A tab that was frozen, or left and returned to by Back, while another changed a file. A clock that
  jumps 25 days, as after sleep, which the page follows within a minute.
