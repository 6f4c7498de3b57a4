# Route Authorization Letter Editor

A page that drafts the letter allowing a carrier to announce your address blocks. You list what you
hold and what you withhold, in IPv4 or IPv6. It works out the prefixes, and fills in a numbered form
on which each block is a ruler, hatched where permission stops.

It's written in Stet, whose pages are experimental, and has only been tried in Chromium. It has no
server, and keeps your letters in the browser's storage.

    stet run --watch     # serves the page
    stet prove           # proves the claims
    stet test            # runs the tests, some of them in Chromium
    stet test --scripts  # also checks pixels, in a full Chromium that has its PDF viewer
    stet release         # writes the site to site/dist

## Using it

- **Letters** lists yours in the order that they were added, marks the drafts, and opens one. Each tab
  keeps its own letter open through a reload, and a new tab opens the first. Nothing that you do to
  one letter, in any tab, changes or loses another. A browser that's killed may lose the last
  minute's edits.
- **Start from** adds a sample or a blank letter. **For another carrier** adds a copy that replaces
  nothing, with no reference, and without the carrier's name, AS number or address. An added letter
  opens at once. **Delete** asks first, and deleting the last letter leaves a blank one.
- **Undo** takes back a change to the open letter, or all that you typed on one visit to a field. Each
  letter has its own steps, which are forgotten when the page is reloaded, or when another tab changes
  that letter. Adding or deleting a letter isn't a step.
- **Ctrl+Z** does just what Undo does, and **Ctrl+Shift+Z** or **Ctrl+Y** what Redo does, with Command
  on a Mac. In the trial's fields, or while a dialog is open, they leave the letter alone. The Undo and
  Redo in the browser's own menu never change it.
- **Save as a file** downloads the open letter, and **Open a file** adds one, exactly as it was typed
  and judged afresh. A file that can't be read whole is refused, and changes nothing.
- A block is a prefix, such as `198.18.0.0/20`, or that prefix's first and last address, such as
  `198.18.0.0 - 198.18.15.255`. The line stays as you typed it, and the letter prints the prefix. A
  withheld range is a prefix, or any `first - last`. In both, the dash is a hyphen or an en dash, with
  or without spaces.
- You can paste a list of blocks or of ranges, in either form, one to a row, with a note after a `#`
  or a tab. The rows fill an empty line, or go below one that's in use. One row with a note is taken
  in the same way, and one row with no note is pasted at the cursor.
- A line's **×** removes it. A double click removes just one line, and likewise loosens just one limit.
- **Try an announcement** by typing a prefix or clicking a ruler. The clause that decides it is
  quoted and highlighted. Its origin and its day are checked too, if you fill them in.
- **Print** the letter, or use **Copy as…** for plain text, or a Cisco IOS or Junos prefix filter.
  A filter's name, such as `LOA-1f0c93ab`, is a hash of what it permits, so that pasting it doesn't
  add to an older one. It deletes nothing from a router, so **the carrier has to apply it in place
  of the older one,** as its first line says.
- The sentence that you sign names both parties, the letter's date and any reference, since it may be
  printed on a sheet of its own. It's always on the same sheet as the line to sign on.

## Replacing a letter

**Replace this letter** adds a copy of a finished letter, with no reference, and with today as its
date and first day. It remembers the earlier letter as it stood then, in its file too, whatever
becomes of that letter. Its clause 9 revokes the earlier letter, and its signature is clause 10.

An address is *usable* if it's in an entry of clause 7 that isn't too small, by that letter's own
limits. Clause 9 follows your edits, and has three lists, each in address order with IPv4 first:

- **Withdrawn** has the addresses that were usable and no longer are, in the fewest prefixes.
- **Added** has those that weren't usable and now are, likewise.
- **No longer whole** has each earlier entry of which some addresses, but not all, are withdrawn. The
  carrier is told to stop announcing it.

Then there's a sentence for a changed origin, and one for each changed smallest piece. Origin and day
aside, a route that the earlier letter permitted is still permitted just if it has no withdrawn
address and meets clause 8.

- A replacement is a draft while its reference is blank or the earlier letter's, ignoring case and
  outer spaces, and while its carrier's AS number isn't the earlier letter's.
- Any days between the earlier last day and the new first day get one caution.
- A trial's verdict goes by the open letter alone. If the earlier letter would answer the same trial
  the other way, with the same origin and day, the answer says so.

## Where the brief left a choice

- **A leftover that's smaller than the smallest piece is still printed,** since the list has to be
  exact. But it can't be announced, so it's marked as too small, cross-hatched and excluded in a
  trial. The editor offers to loosen the limit.
- **A line that can't be read counts for nothing,** and the draft quotes it in red. So a draft's
  prefixes may include addresses that you meant to withhold. That's why it's marked on every printed
  sheet, and has no router filter.
- **A draft's trial still gives a verdict,** since it has to agree with the paper beside it. It warns
  that the answer may change.
- **A block's `first - last` has to be exactly one prefix.** Any other, such as
  `198.18.0.0 - 198.18.11.255`, is a misaligned block: it counts for nothing and makes a draft. It's
  never rounded or split, and no prefix is offered in its place, since that would be other addresses
  than she typed. The editor says how many prefixes it takes, and names up to four, so that she can
  give each its own line.
- **An address with no length is refused,** and not taken for a single host. Spaces around a prefix
  are ignored, and the letter prints IPv6 in its standard spelling.
- **A range that shares no address with your blocks makes a draft,** though clause 6 still prints
  it. One that's only partly outside gets a caution. Neither is mentioned while you have no block,
  or have one that can't be read, since the range may be right.
- **A note that begins with a whole address makes a draft,** on a block or a range, since it would be
  printed as if it counted. It's a thing to fix of its own, and gets no caution. Nothing is moved,
  and the line's block or range still counts. Spaces and invisible characters before the address are
  ignored. An address isn't whole if it runs on into a letter, a digit, a dot and a digit, or in IPv6
  a colon and a digit, as in `198.18.9.256` or `1.3.6.1.4.1`.
- **An address later in a note doesn't make a draft, and neither holds nor withholds anything.** So a
  letter can be signed with `except 198.18.9.0/24` beside a block, and still grants that range. The
  note gets one caution if it names addresses in clause 7, and otherwise nothing is said. An address
  is found whatever punctuation is before or after it. With a slash and a length, it names that
  prefix, even if it's misaligned. Two addresses that are joined by a dash, as in a withheld range,
  name everything from one to the other, whichever comes first.
- **An address in a note isn't found if it runs straight into a letter or a digit, or is part of a
  longer address or dotted number.** So `v198.18.9.0`, `198.18.9.256` and `1.3.198.18.9.0` get no
  caution, and `add:2001:db8:5::` is taken for one address, since `add` is hexadecimal. Only letters
  that have a case count, so an address in Chinese text needs no spaces. Nor is an address found if
  it's spelled in a way that a block's can't be, as `198.18.9/24` and `198.018.9.0` are.
- A missing or invisible name, a bad AS number, a missing or backward date, or having no blocks also
  makes a draft. Overlapping blocks, withholding everything and a term that has run out only get a
  caution.
- **A replacement keeps the earlier last day,** so it's a draft until you move that, if it has passed.
  It remembers just the letter that it replaces, and not any that came before.
- **References that differ by a space or an invisible character inside them count as different.** So
  `LOA 17` can be replaced by `LOA 17` with a no-break space, though the two look alike on paper. Only
  those at a reference's ends are ignored.
- **A tab that's left open doesn't notice that a term has run out** until it's reloaded, so until then
  that letter gets no caution.
- **A file is refused if it has a field missing, repeated or unknown,** since a lost list of ranges
  would grant them all. So is one whose earlier letter is a draft, which the page never writes.
- If the open letter is deleted, here or in another tab, the first in the list is opened. A saved
  letter that can't be read is left as it is, and the editor says so. If that's the very first, a
  sample stands in for it.
- Hatching is drawn at least four pixels wide, so it may hide a thinner neighbor. Up to four finely
  divided places in each block are drawn again, enlarged. Thin permission is chosen before thin
  hatching.
- **A label on a ruler is whole or left out,** on paper and in a window of any width. It's left out if
  it can't fit in its stretch, or if that's under about 20 pixels wide. It's drawn over any hatching or
  trial's marker that would cross it.
- **Every unbroken run of permitted addresses is shown on a ruler, or named below the rulers.** A run
  is shown if one of its entries fills at least a thirty-second of one of its block's rulers. All the
  entries of the other runs are listed in one line, such as "Also permitted, but too thin to draw:
  7.5, 7.6."
- **In clause 7, each item number and each prefix stands whole on one line,** on paper and in a window
  of about 1,200 pixels or more. The other columns give way, so one very long prefix makes the rows
  taller. In a narrower window, a prefix that can't fit breaks after a colon. Clause 9's prefixes
  are kept whole in the same way. The letter's other addresses and sizes break only after a space, a
  colon or a comma, unless they're in a note or in a line that can't be read.

## Limits

- Odd dates get no caution. A first day can be in the year 27, a letter can be dated after its last
  day, and a replacement can be dated before the letter that it revokes.
- A replacement can change the holder with no caution. It can also take the reference of any letter
  but the one that it replaces, and it names an earlier letter that has no reference by its date alone.
- Only the lowest and the highest AS number are refused as reserved, so `AS23456` and `AS65535` get no
  caution.
- If a sample stands in for a first letter that can't be read, editing or deleting it loses that letter.
- A letter with a very long reference, such as one of 300 characters, may fail to save as a file.
- Printed sheets aren't numbered, and those in the middle don't name the letter.
- A very large letter is slow to edit. With 1,000 scattered ranges, a keystroke takes five seconds or more.

## The rules, and what's proved

The rules are in site/src/rules, which has no vars or views. The proofs cover all of IPv4 and IPv6.
They rely on Stet's libraries for how an address or a date is spelled, and for what a space is.

All the rules share three limits:

- **The proofs are about what's worked out, and not about the page.** Typing, pasting, saving, drawing
  the paper and writing the plain text are only tested. So are the letter's sentences, including the
  dates, origin and smallest pieces that they give.
- **"Held" and "withheld" mean the lines that could be read.** A mistyped range withholds nothing, so
  a draft may list and permit its addresses. An address in a note withholds nothing either, even in a
  finished letter.
- **AS numbers are only partly covered.** One that's written like `AS64500` or `64500` is proved to be
  read as itself. Reading or refusing anything else is only tested.

| Rule | What's proved | What's only tested | Files |
|-|-|-|-|
| Nothing is silently corrected | A block or a range is accepted just if it's well written, and is read as it was typed. `first - last` has just the addresses from one end to the other. A block is the same prefix in either form. The letter uses every line that's accepted, and no other. | The messages, and the fixes that are offered. | notation, bit_order, punctuation, range, letter |
| A mistake keeps it a draft | A letter is finished just if it has a block, every line that isn't empty is accepted, every range has an address in a block, no note is found to begin with an address, the three names aren't blank or invisible, the AS numbers and dates that it needs can be read, and its term doesn't run backward. A replacement also needs a visible reference that isn't the earlier one, and the same carrier's AS number. A draft has no router filter. | Finding that a note begins with an address. Seeing that two references are the same, unless they're typed exactly alike. | letter, asn, formats |
| The prefixes are exact | Clause 7 has an address just if it's held and not withheld. No two entries overlap, and no shorter list has the same addresses. | The order of the entries. | grant, remainder, fewest, range |
| The printed lists agree | Clauses 5, 6 and 7 have one numbered item for each block, range and entry, which spells it correctly. An entry is picked out to be colored as too small just if it can't be announced. | The notes, sizes and totals, and clause 7's last three columns. That includes all of "May announce", and its words "no, too small". | wording, notation |
| Clause 9's lists are exact | Withdrawn has just the addresses that were usable and no longer are, and Added the reverse, each in the fewest prefixes and with no overlaps. No longer whole has just the earlier entries that are partly withdrawn. Origin and day aside, a route that was permitted still is just if it has no withdrawn address and meets clause 8. | That the earlier letter is remembered as it stood, and that the page doesn't swap the two letters. The order within each list. | difference, wording |
| Trial answers agree | A trial gets a verdict just if it can be read. It's permitted just if all its addresses are held and not withheld, it isn't smaller than the smallest piece, and any origin or day that's given fits the letter. The clause and item that are cited do permit or exclude it. The earlier letter's verdict is given just if it differs. | The sentence that gives the reason. Which clause is cited, if several exclude the route. | trial, grant |
| Rulers agree | A ruler's stretches cover its whole block. An address is marked for hatching just if no permitted route has it, and as withheld just if it is. Each stretch lies within the entry or range that it names. Whatever is listed as "too thin to draw" is permitted, and has addresses in that block. | Each stretch's place, pattern and label on the ruler. What's enlarged. That nothing is missing from "too thin to draw". | ruler |
| Filters agree | The Cisco and Junos rules pass just the routes that a trial permits when it's given no origin or day. That's by our own account of how a router works, which is at the top of each file. | Writing those rules as the text that you copy, and naming it. | cisco, junos, formats |

Two smaller things are proved too:

- A file is refused if the letter that it replaces is a draft.
- The page only calls for a letter to be deleted after a yes. That it's the letter which was asked
  about, and that nothing else removes one, is only tested. This proof rests on Stet's experimental
  model of a page.

**The rest is only tested.**

- That nothing done to one letter changes or loses another. shelf.tests has two tabs edit, undo, add,
  open, delete and reload in turn, and compares them with a plain list. Each letter is saved under its
  own key. If two tabs change the *same* letter at the same moment, the later one wins.
- That the rest of a letter doesn't depend on which way a block is typed. full_size.tests compares the
  plain text and the filters of generated letters, and lines.tests compares one letter's paper.
- Files. letter_file.tests reads generated letters back, and tries files that are cut short or damaged.
- The order of clause 9's lists. difference.tests compares them with the model, on generated pairs of
  letters and on extreme ones.
- The order of the entries, their other columns, the totals, a trial's reason, the place of each
  stretch, what's enlarged, and that every run of permission is shown or named. full_size.tests
  compares these with a plain model, on generated letters of any size in both families, and on some
  extreme ones. agreement.tests tries every route in one IPv4 /27.
- The filters' text. routers.tests loads it on two model routers, for the same letters, both alone
  and after other letters' filters. It hasn't been loaded on a real one. Two different filters have
  about one chance in four billion of sharing a name.
- The hatching. test/hatching.mjs reads one letter's rulers back from their pixels, on a desktop, on
  a phone, in dark mode and in high contrast, and in A4 and US Letter PDFs printed from each with
  backgrounds off. test/watermark.mjs looks for a draft's mark on each sheet.
- That every item number that can be read on a ruler is that stretch's own. rulers.tests reads the
  numbers back, and test/labels.mjs measures each label of five letters in two fonts, at the widths of
  A4 and US Letter. It tries four of them in windows from 320 to 1,440 pixels wide too.
- That the sheet with the line to sign on has the sentence that names the letter. test/signature.mjs
  moves that box past the foot of a sheet, in A4 and US Letter PDFs.
- That a printout is the same whatever is open on the screen, which test/printout.mjs tries.
- Finding that a note begins with an address. letter.tests tries generated addresses of both
  families, which it spells, indents and ends in many ways.
- That a note which names an address in clause 7 gets a caution, within the limit above.
  caution.tests compares that with the model, for generated addresses and ranges, with each of ASCII's
  marks and a few others around them.
- The wording, the notes, the other cautions, and refusing bad AS numbers. No lawyer has read
  the wording.
- That undoing or redoing, by any means, only brings back a letter that you had before. test/undo.mjs
  takes random steps in Chromium, and compares the letter with a plain list of its versions. It sends
  the Command keys and the menu's commands, but hasn't been run on a Mac.
- All else that the page draws and does, including the stamp and saving. Page tests read those back.
- Where lines break, and that nothing overflows. paper.tests measures that in Chromium, at the widths
  of A4 and US Letter, and in windows from 320 to 1,440 pixels wide.
- Splitting pasted rows into addresses and notes, which is tried on generated rows, alone and in lists.

**Checked as the page runs.** No claim says that the page never panics. Its indexes, and that a ruler
is only asked for what's held, are guarded wherever the compiler can't prove them. A saved letter is
checked as it's loaded.

## Stet's parts

It uses the starter's look, data_table, code_view, undo, dialog, menus, shortcuts, tabs, toasts,
tooltips, uploads and icons. These might have fitted, and were left:

- **panes**, since a pane is cut off in a printout, and the letter is there to be printed.
- **zoomable**, since enlarged rulers have to be on the paper too.
- **CodeField**, for the lists of blocks, since each line needs its own message and buttons.
- **data_table**, for the list of letters, since that's one choice to make, which a menu does in one
  click.
- **shortcuts' Listener**, since it leaves Ctrl+Z to a text field. The part still names the keys.
- **toasts**, for anything but a refused file, since a problem has to stay until it's fixed.
