# Reviews

## January 9, 2027, at f5f1a21

One bug was found. Today is March 1, 2027 below, unless it says otherwise, and the people and
"Luzon" are those of TICKET.md.

### The bug: "Update the berth" undoes another tab's update, without a word

**Input.** Ana's medical runs through April 30, 2028.

1. In one tab, keep Luzon, and open a second tab on it.
2. In the first, change the joining date to March 29, and don't update yet.
3. In the second, change the margin from 3 months to 6, and press "Update the berth". Ana now needs
   a renewal.
4. Any time later, press "Update the berth" in the first, and book Ana.

**The right answer.** Step 4 is refused with the reason, or asks first, or keeps the margin of 6.
The first tab's change was begun on a berth that has since been changed. The owner has ruled that no
Save replaces another tab's work without asking, and a move that was begun like this is refused.
README.md refuses only what has changed "since this one drew it", but this tab never draws the
margin that it's about to replace.

**What it did.** The first tab's note ("This request differs from the berth that you opened…") was
the same before and after step 3. Step 4 said "The berth is updated.", with no Undo, and put the
margin back to 3. The berth then said "Booked", though the shipowner needs papers through June 29,
2028.

### For the owner to decide

README.md names or allows each of these. Each was tried, and could hurt someone.

1. **On a booked berth, "If the joining date moves" isn't what "Move the date" would give.** With
   Ana booked for Luzon, March 29 shows 1 ready, and her row says "329 days late", because of her
   booking for this very berth. Move it there, and 2 are ready, and she's "Booked". An officer who
   looks before moving is told that the ship would lose its engineer.
2. **A move doesn't question a mistyped year.** March 29, 2028 for 2027 is taken, and the berth still
   says "Booked". Ana is then ready for another ship on March 29, 2027. 2072 is taken too.
3. **"Overdue" hides that someone can't go, and "Sign on" doesn't ask.** With Dan booked, whose visa
   has expired, on March 25 the row says only that the date was 3 days ago. "Sign on" is right beside
   "Move the date". One press files a record from March 22, and the berth is gone, with no Undo.
4. **"Release" can't always be put right.** It has no Undo, and on March 20 a released Cy has no
   "Book", though moving the berth to March 23 would have kept him.
5. **A move onto the person's other booking is refused,** which the ticket doesn't list. With Ana
   also booked from February 28, 2028, Luzon moves to March 29 but not March 30, where only her leave
   would overlap. The officer has to move or release one of them first.
6. **Two tabs that save at once can lose a change.** Two berths were moved 0 to 10 ms apart. Both tabs
   said that it was done, and only one was saved. At 50 ms, both were. One officer is unlikely to
   manage that.

### What was tried, and held

All of it was done on the served page, in Chromium.

- 240 random moves in 60 random directories, against a model written apart from the code. They were
  aimed at the edges of other bookings, and began on month ends and February 29, in three time zones.
  Each refusal, saved berth, status, group, earliest date and figure of sea time agreed, and no copied
  shortlist named another ship.
- Dates typed by key: half erased, February 30, a five-digit year, and December 31, 2099. A move's
  form that's left open over midnight, and a move past the person's other booking.
- A move's form that's open while another tab moves, releases, signs on or restores the sample.
- Double clicks on Sign on, Release, Move and Back to the berth. Removing a booked person's document
  or record, and undoing that. Getting back a replaced request after a move.
- Full storage, and saved data with a person booked twice or a stranger booked. The page says so.
- Ships' names that are markup, non-Latin or only wide spaces. 280 booked berths, a move from the
  list's second page, and a phone that's 360 pixels wide.
