# Route Authorization Letter Editor

A page that drafts the letter allowing a carrier to announce your address blocks. You list what you
hold and what you withhold, in IPv4 or IPv6. It works out the prefixes, and fills in a numbered form
on which each block is a ruler, hatched where permission stops.

It's written in Stet, whose pages are experimental, and has only been tried in Chromium. It has no
server, and keeps one letter in the browser's storage.

    stet run --watch     # serves the page
    stet prove           # proves the claims
    stet test            # runs the tests, some of them in Chromium
    stet test --scripts  # also checks pixels, in a full Chromium that has its PDF viewer
    stet release         # writes the site to site/dist

## Using it

- Edit the sample, or choose another under **Start from**, which asks before it replaces your work.
  **Undo** takes back a change, or all that you typed on one visit to a field. It forgets its steps
  when the page is reloaded, or when another tab changes the letter.
- **Only one letter is saved,** so a letter to a second carrier replaces the first, and there's no
  file to keep. A browser that's killed may lose the last minute's edits.
- A block is a prefix, such as `198.18.0.0/20`. A withheld range is a prefix, or any
  `first - last`. You can paste a list of either, one to a row, with a note after a `#` or a tab.
  The rows fill an empty line, or go below one that's in use. One row with a note is taken in the
  same way, and one row with no note is pasted at the cursor.
- **Try an announcement** by typing a prefix or clicking a ruler. The clause that decides it is
  quoted and highlighted. Its origin and its day are checked too, if you fill them in.
- **Print** the letter, or use **Copy as…** for plain text, or a Cisco IOS or Junos prefix filter.
  A filter's name, such as `LOA-1f0c93ab`, is a hash of what it permits, so that pasting it doesn't
  add to an older one. It deletes nothing from a router, so **the carrier has to apply it in place
  of the older one,** as its first line says.

## Where the brief left a choice

- **A leftover that's smaller than the smallest piece is still printed,** since the list has to be
  exact. But it can't be announced, so it's marked as too small, cross-hatched and excluded in a
  trial. The editor offers to loosen the limit.
- **A line that can't be read counts for nothing,** and the draft quotes it in red. So a draft's
  prefixes may include addresses that you meant to withhold. That's why it's marked on every printed
  sheet, and has no router filter.
- **A draft's trial still gives a verdict,** since it has to agree with the paper beside it. It warns
  that the answer may change.
- **An address with no length is refused,** and not taken for a single host. Spaces around a prefix
  are ignored, and the letter prints IPv6 in its standard spelling.
- **A range that shares no address with your blocks makes a draft,** though clause 6 still prints
  it. One that's only partly outside gets a caution. Neither is mentioned while you have no block,
  or have one that can't be read, since the range may be right.
- **A note that begins with a whole address makes a draft,** on a block or a range, since it would be
  printed as if it counted. It's a thing to fix of its own, and gets no caution. Nothing is moved,
  and the line's block or range still counts. Spaces and invisible characters before the address are
  ignored. An address isn't whole if it runs on into a letter, a digit, a dot and a digit, or in IPv6
  a colon and a digit, as in `198.18.9.256` or `1.3.6.1.4.1`.
- **An address later in a note doesn't make a draft, and neither holds nor withholds anything.** So a
  letter can be signed with `except 198.18.9.0/24` beside a block, and still grants that range. The
  note gets a caution if it names addresses in clause 7, and otherwise nothing is said.
- A missing or invisible name, a bad AS number, a missing or backward date, or having no blocks also
  makes a draft. Overlapping blocks, withholding everything and a term that has run out only get a
  caution.
- Hatching is drawn at least four pixels wide, so it may hide a thinner neighbor. Up to four finely
  divided places in each block are drawn again, enlarged. Thin permission is chosen before thin
  hatching.
- **Every unbroken run of permitted addresses is shown on a ruler, or named below the rulers.** A run
  is shown if one of its entries fills at least a thirty-second of one of its block's rulers. All the
  entries of the other runs are listed in one line, such as "Also permitted, but too thin to draw:
  7.5, 7.6."
- **In clause 7, each item number and each prefix stands whole on one line,** on paper and in a window
  of about 1,200 pixels or more. The other columns give way, so one very long prefix makes the rows
  taller. In a narrower window, a prefix that can't fit breaks after a colon. The letter's other
  addresses and sizes break only after a space, a colon or a comma, unless they're in a note or in a
  line that can't be read.

## The rules, and what's proved

The rules are in site/src/rules, which has no vars or views. The proofs cover all of IPv4 and IPv6.
They rely on Stet's libraries for how an address or a date is spelled, and for what a space is.

| Rule | What's proved | Where the proof stops | Files |
|-|-|-|-|
| Nothing is silently corrected | A block or a withheld range is accepted just if it's well written, and is read as it was typed. A `first - last` range has just the addresses whose numbers are from one end to the other. The letter uses just the lines that were accepted. | It starts from a line's text. Typing, pasting and saving come before that. | notation, bit_order, letter |
| A mistake keeps it a draft | A letter is finished just if it has a block, every line with something on it was accepted, every range has an address in one of the blocks, no note was found to begin with an address, each name has a character that isn't a space, a control or one that Unicode calls ignorable, and its AS numbers and dates are in order. An AS number that's written like `AS64500` or `64500` is read as itself. A draft has no router filter. | Finding that a note begins with an address, reading or refusing any other AS number, and drawing the stamp. | letter, asn, formats |
| The prefixes are exact | An address is in the list just if it's held and not withheld. No two entries overlap, and no other list of the same addresses is shorter. | The order of the entries. | grant, remainder, fewest, range |
| The printed lists agree | Clauses 5, 6 and 7 have one numbered item for each block, range and entry, whose text spells it. An entry is flagged as too small just if it can't be announced. | The notes, the totals, and clause 7's last three columns. | wording, notation |
| Trial answers agree | A trial gets a verdict just if it can be read. The route that was typed is permitted just if all its addresses are held and not withheld, it's within its family's limit, any origin that's given is the letter's, and any day is in its term. None with a withheld address is ever permitted. The clause and the item that are cited do permit or exclude it. | Getting the text from the fields, reading an oddly written AS number, the sentence that gives the reason, and the clause's own words. If several clauses exclude a route, it doesn't say which is cited. | trial, grant |
| Rulers agree | Every address of a block is in one of its ruler's stretches. It's marked for hatching just if no permitted route has it, and as withheld just if it is. The entry or range that a stretch names has all of it. An entry that's found too thin to draw may be announced, and has addresses in that block. | Placing, labeling and drawing the stretches, choosing which to enlarge, and finding all that are too thin to draw. | ruler |
| Filters agree | The Cisco and Junos filters pass just the routes that a trial permits when it's given no origin or day. | It's about a filter's rules, before they're named and written as text. How a router applies them is our own account, at the top of each file. | cisco, junos, formats |

**The rest is only tested.**

- The order of the entries, their other columns, the totals, a trial's reason, the place of each
  stretch, what's enlarged, and that every run of permission is shown or named. full_size.tests
  compares these with a plain model, on generated letters of any size in both families, and on some
  extreme ones. agreement.tests tries every route in one IPv4 /27.
- The filters' text. routers.tests loads it on two model routers, for the same letters, both alone
  and after other letters' filters. It hasn't been loaded on a real one. Two different filters have
  about one chance in four billion of sharing a name.
- The hatching. test/hatching.mjs reads one letter's rulers back from their pixels, on a desktop, on
  a phone, in dark mode and in high contrast, and in A4 and US Letter PDFs printed from each with
  backgrounds off. test/watermark.mjs looks for a draft's mark on each sheet.
- That a printout is the same whatever is open on the screen, which test/printout.mjs tries.
- Finding that a note begins with an address. letter.tests tries generated addresses of both
  families, which it spells, indents and ends in many ways.
- The wording, the notes, the cautions, and refusing bad AS numbers. No lawyer has read the
  wording.
- All else that the page draws and does, including the stamp, saving and Undo. Page tests read those
  back.
- Where lines break, and that nothing overflows. paper.tests measures that in Chromium, at the widths
  of A4 and US Letter, and in windows from 320 to 1,440 pixels wide.
- Splitting pasted rows into addresses and notes, which is tried on generated rows, alone and in lists.

**Checked as the page runs.** No claim says that the page never panics. Its indexes, and that a ruler
is only asked for what's held, are guarded wherever the compiler can't prove them. A saved letter is
checked as it's loaded.

## Stet's parts

It uses the starter's look, data_table, code_view, undo, dialog, menus, tabs, tooltips and icons.
These might have fitted, and were left:

- **panes**, since a pane is cut off in a printout, and the letter is there to be printed.
- **zoomable**, since enlarged rulers have to be on the paper too.
- **CodeField**, for the lists of blocks, since each line needs its own message and buttons.
- **toasts**, since Undo is always in the toolbar, and a problem has to stay until it's fixed.
