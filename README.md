# Route Authorization Letter Editor

This page drafts the letter that allows a carrier to announce your address blocks. You list the
blocks that you hold and the ranges that you withhold, in IPv4 or IPv6. The page works out the
prefixes that are left, and fills in a numbered form on which each block is a ruler, hatched where
permission stops.

It has no server, and keeps your letters in the browser. It's written in Stet, whose pages are
experimental, and has only been tried in Chromium.

## Drafting a letter

Run this in the project's folder, and open the address that it prints:

    stet run --watch

The page opens on a sample. Here is how to draft a letter of your own, which holds back one
customer's range.

1. Click **Start from**, and choose **A blank letter**. The paper is stamped as a draft.
2. Under **Blocks held**, type `198.18.0.0/20`.
3. Click **Add a range**, and type `198.18.5.0/24`. Clause 7 of the letter now lists what's left:

   | No. | Prefix | May announce |
   |-|-|-|
   | 7.1 | `198.18.0.0/22` | /22 to /24 |
   | 7.2 | `198.18.4.0/24` | /24 only |
   | 7.3 | `198.18.6.0/23` | /23 to /24 |
   | 7.4 | `198.18.8.0/21` | /21 to /24 |

4. Type `Holder Net` as the **Holder**, with `AS64500` as its AS, and `Carrier Net` as the **Carrier**,
   with `AS64510`. Type your name in **Signed by**. The dates already run for a year from today, so
   the stamp goes, and the toolbar says "Ready to sign".
5. In **Try an announcement**, type `198.18.9.0/24`. The answer is "Permitted by clause 7.4". Then try
   `198.18.4.0/23`, which has the customer's range in it, and so is "Excluded by clause 6.1".
6. Click **Print**. The printout has only the letter, with a line to sign on.

## The rules

These three must always hold:

1. The printed prefixes cover exactly what you hold minus what you withhold, with no overlaps and in
   the fewest entries.
2. The wording, rulers and trial answers always agree.
3. A malformed or misaligned block is never silently corrected, and the letter stays stamped as a
   draft until you fix it.

### Blocks and ranges

- A block is a prefix, or exactly one prefix's first and last address, such as
  `198.18.0.0 - 198.18.15.255`. A range is a prefix, or any `first - last`. The dash is a hyphen or an
  en dash, and spaces at either side of it or of the line are ignored. An address with no length is
  refused. The line stays as you typed it, but the letter prints a prefix wherever the addresses make
  one, and IPv6 in its standard spelling.
- A block whose ends aren't one prefix's is never rounded or split, and no fix is offered. The editor
  says how many prefixes it takes, and names them if there are at most four.
- You can paste a list, with one block or range to a row, and a note after a `#` or a tab. The rows
  fill an empty line, or go below one that's in use, even if that's selected. One row with no note is
  pasted at the cursor instead.
- A leftover that's smaller than the smallest piece is still printed, but it's marked as too small,
  cross-hatched and excluded in a trial. A caution offers to loosen the limit.
- A line's **×** removes it. A double click removes just one line, or loosens just one limit.

### Drafts and cautions

A draft is marked on every printed sheet, and has no router filter. A caution only warns you.

- A line that can't be read makes a draft, which quotes it in red. It counts for nothing, so a draft
  may list addresses that you meant to withhold.
- A range that shares no address with your blocks makes a draft, though clause 6 still prints it. One
  that's partly outside gets a caution. Neither is mentioned until you have a block, and all your
  blocks can be read.
- A missing or invisible name, a bad AS number, a missing date, a term that runs backward, or having
  no blocks also makes a draft.
- Overlapping blocks, withholding everything and a term that has run out each get a caution.

### Notes

An address in a note neither holds nor withholds anything. A note that begins with one makes a draft,
though its line still counts. Any other note gets one caution if it names addresses in clause 7. So a
letter can be signed with `except 198.18.9.0/24` beside a block, and still grants that range.

- An address needs no length, but is otherwise spelled as in a block. It doesn't count if it runs into
  an ASCII letter or digit, or in IPv4 into a dot and a digit. So `198.18.9/24`, `198.18.9.256` and
  `1.3.6.1.4.1` are ordinary words.
- For a draft, spaces and invisible characters before the address are ignored, and an IPv6 address
  doesn't count if a dot or a colon and then a digit follow it. So `198.18.9.0é` makes a draft, and
  `2001:db8::1.5` can only get a caution.
- For a caution, any punctuation may be around the address, but it can't touch a digit or a letter
  that has a case, be part of a longer address, or in IPv4 follow a digit and a dot. So
  `see 198.18.9.0é` and `v198.18.9.0` get none, Chinese text needs no spaces, and `add:2001:db8:5::` is
  taken for one address.
- With a length, an address names that prefix, even if it's misaligned. Two addresses with a dash
  between them name all from one to the other, in either order.

### Trials

- Type a prefix or click a ruler, and the clause that decides it is quoted and highlighted. The origin
  and the day are checked too, if you fill them in.
- A draft's trial still gives a verdict, and warns that it may change.
- A replacement's verdict goes by that letter alone, and says if the earlier one would answer the
  other way.

### Paper and copies

- Hatching is at least four pixels wide, so it may hide a thinner neighbor. Up to four finely divided
  places in each block are drawn again, enlarged, and thin permission is chosen first.
- Every unbroken run of permitted addresses is shown on a ruler, or listed below the rulers as "too
  thin to draw". It's shown if one of its entries fills at least a thirty-second of a ruler.
- A ruler's label is whole and on top of all else, or it's left out because it can't fit, or its
  stretch is under about 20 pixels wide.
- Clause 7's item numbers, and the prefixes in clauses 7 and 9, stand whole on one line, on paper and
  in a window of about 1,200 pixels or more. In a narrower one, a prefix may break after a colon.
  Other addresses and sizes break only after a space, a colon or a comma, unless they're in a note or
  in a line that can't be read.
- The sentence that you sign names both parties, the date and any reference, and is always on the same
  sheet as the line to sign on.
- **Copy as…** gives plain text, or a Cisco IOS or Junos filter. A filter's name is a hash of what it
  permits, so that pasting it doesn't add to an older one. It deletes nothing from a router, so **the
  carrier has to apply it in place of the older one.**

### Replacing a letter

**Replace this letter** adds a copy of a finished letter, with no reference, with today as its date
and first day, and with the same last day, even if that has passed. It remembers the earlier letter as
it stood, but none before that. Its clause 9 revokes that letter, and its signature is clause 10.

- An address is *usable* if it's in an entry of clause 7 that isn't too small, by that letter's own
  limits. Clause 9 lists as **Withdrawn** the addresses that are no longer usable, and as **Added**
  those that newly are, in the fewest prefixes. **No longer whole** has each earlier entry that's
  partly withdrawn, which the carrier must stop announcing. Each list is in address order, IPv4 first.
- Clause 9 also has a sentence for a changed origin, and for each changed smallest piece.
- A replacement is a draft while its carrier's AS number isn't the earlier letter's, and while its
  reference is blank or the earlier letter's. Case is ignored there, and so are spaces and invisible
  characters at a reference's ends.
- Any days between the earlier last day and the new first day get one caution.

### Keeping your letters

- **Letters** lists yours in the order that they were added, and marks the drafts. Nothing that you do
  to one letter, in any tab, changes or loses another. Each tab keeps its own letter open through a
  reload. The first is opened in a new tab, or if the open one is deleted.
- **Start from** adds a sample or a blank letter. **For another carrier** adds a copy that has no
  carrier and no reference, and replaces nothing. An added letter opens at once. **Delete** asks first,
  and deleting the last letter leaves a blank one.
- **Undo** takes back one change, or all that you typed on one visit to a field, but not adding or
  deleting a letter. Each letter has its own steps, until a reload or until another tab changes it.
- **Ctrl+Z** undoes, and **Ctrl+Shift+Z** or **Ctrl+Y** redoes, with Command on a Mac. In the trial's
  fields or with a dialog open they leave the letter alone, as the browser's own Undo and Redo always do.
- **Save as a file** downloads the letter, with any that it replaces. **Open a file** adds one as it was
  typed, and judges it afresh. A file is refused, and changes nothing, if it can't be read whole, if a
  field is missing, repeated or unknown, or if its earlier letter is a draft.
- A saved letter that can't be read is left as it is, and the editor says so. If it's the very first, a
  sample stands in for it, and editing or deleting that sample loses it.

### Limits

- Odd dates get no caution. A first day can be in the year 27, a letter can be dated after its last
  day, and a replacement can be dated before the letter that it revokes.
- A tab that's left open doesn't notice that a term has run out until it's reloaded.
- `AS23456` and `AS65535` get no caution, though they're reserved.
- A replacement can change the holder with no caution. It can take the reference of a letter before
  the one that it replaces, or one that only differs by a space or an invisible character inside it.
  It names an earlier letter that has no reference by its date alone.
- The page doesn't number its printed sheets, and those in the middle don't name the letter.
- A letter whose reference is some 300 characters long may fail to save as a file. A browser that's
  killed may lose the last minute's edits.
- A very large letter is slow to edit. With 1,000 scattered ranges, a keystroke takes five seconds or more.

## What's proved, and what's only tested

Run `stet prove` for the proofs, and `stet test` for the tests, some of which use Chromium.
`stet test --scripts` also checks pixels and PDFs, which needs a full Chromium with its PDF viewer.
`stet release` proves, tests and writes the site to site/dist.

The rules are in site/src/rules, which has no vars or views. The proofs cover all of IPv4 and IPv6.
They rely on Stet's libraries for how an address or a date is spelled, and for what a space is.

All the rules share three limits:

- **The proofs are about what's worked out, and not about the page.** Typing, pasting, saving, drawing
  the paper and writing the plain text are only tested. So are the letter's sentences, including the
  dates, origin and smallest pieces that they give.
- **"Held" and "withheld" mean the lines that could be read.** A mistyped range withholds nothing, so
  a draft may list and permit its addresses. An address in a note withholds nothing either, even in a
  finished letter.
- **AS numbers are only partly covered.** One that's written like `AS64500` or `64500` is proved to be
  read as itself. Reading or refusing anything else is only tested.

| Rule | What's proved | What's only tested | Files |
|-|-|-|-|
| Nothing is silently corrected | A block or a range is accepted just if it's well written, and is read as it was typed. `first - last` has just the addresses from one end to the other. A block is the same prefix in either form. The letter uses every line that's accepted, and no other. | The messages, and the fixes that are offered. | notation, bit_order, dash_lemmas, range, line_checks, letter |
| A mistake keeps it a draft | A letter is finished just if it has a block, every line that isn't empty is accepted, every range has an address in a block, no note is found to begin with an address, the three names aren't blank or invisible, the AS numbers and dates that it needs can be read, and its term doesn't run backward. A replacement also needs a visible reference that isn't the earlier one, and the same carrier's AS number. A draft has no router filter. | Finding that a note begins with an address. Seeing that two references are the same, unless they're typed exactly alike. | letter, line_checks, field_checks, ink, asn, formats |
| The prefixes are exact | Clause 7 has an address just if it's held and not withheld. No two entries overlap, and no shorter list has the same addresses. | The order of the entries. | grant, remainder, fewest, range |
| The printed lists agree | Clauses 5, 6 and 7 have one numbered item for each block, range and entry, which spells it correctly. An entry is picked out to be colored as too small just if it can't be announced. | The notes, sizes and totals, and clause 7's last three columns. That includes all of "May announce", and its words "no, too small". | items, schedule, clause, notation |
| Clause 9's lists are exact | Withdrawn has just the addresses that were usable and no longer are, and Added the reverse, each in the fewest prefixes and with no overlaps. No longer whole has just the earlier entries that are partly withdrawn. Origin and day aside, a route that was permitted still is just if it has no withdrawn address and meets clause 8. | That the earlier letter is remembered as it stood, and that the page doesn't swap the two letters. The order within each list. | difference, difference_wording, grant |
| Trial answers agree | A trial gets a verdict just if it can be read. It's permitted just if all its addresses are held and not withheld, it isn't smaller than the smallest piece, and any origin or day that's given fits the letter. The clause and item that are cited do permit or exclude it. The earlier letter's verdict is given just if it differs. | The sentence that gives the reason. Which clause is cited, if several exclude the route. | trial, grant |
| Rulers agree | A ruler's stretches cover its whole block. An address is marked for hatching just if no permitted route has it, and as withheld just if it is. Each stretch lies within the entry or range that it names. Whatever is listed as "too thin to draw" is permitted, and has addresses in that block. | Each stretch's place, pattern and label on the ruler. What's enlarged. That nothing is missing from "too thin to draw". | ruler |
| Filters agree | The Cisco and Junos rules pass just the routes that a trial permits when it's given no origin or day. That's by our own account of how a router works, which is at the top of each file. | Writing those rules as the text that you copy, and naming it. | cisco, junos, formats, grant |

Two smaller things are proved too:

- A file is refused if the letter that it replaces is a draft.
- The page only calls for a letter to be deleted after a yes. That it's the letter which was asked
  about, and that nothing else removes one, is only tested. This proof rests on Stet's experimental
  model of a page.

**The rest is only tested.**

- full_size.tests compares the entries' order and other columns, the totals, a trial's reason, each
  stretch's place, what's enlarged and what's too thin with a plain model, on generated and extreme
  letters in both families. It also checks that the plain text and the filters don't depend on which
  way a block is typed. agreement.tests tries every route in one IPv4 /27, and difference.tests compares
  the order of clause 9's lists with the model.
- routers.tests loads the filters' text on two model routers, alone and after other letters' filters.
  It hasn't been loaded on a real one. Two different filters have about one chance in four billion of
  sharing a name.
- mention.tests and caution.tests try both rules on notes, with generated addresses and much punctuation
  around them. pasting.tests tries generated rows.
- shelf.tests checks that nothing done to one letter changes or loses another, while two tabs edit, undo,
  add, open, delete and reload in turn. If two change the *same* letter at the same moment, the later
  one wins. letter_file.tests reads generated letters back from files, and tries damaged ones.
- test/undo.mjs checks that undoing or redoing, by any means, only brings back a letter that you had
  before. It sends the Command keys, but hasn't been run on a Mac.
- The other scripts in test/ read the hatching and a draft's mark from pixels, and measure the rulers'
  labels. They check in PDFs that the signed sentence stays with its line, and that a printout is the
  same whatever is open on the screen. line_breaks.tests measures where lines break, at the widths of
  A4 and US Letter and in windows from 320 to 1,440 pixels wide.
- Other tests cover the wording, the other cautions, refusing bad AS numbers, and all else that the page
  draws and does, including the example above. No lawyer has read the wording.

**Checked as the page runs.** No claim says that the page never panics. Its indexes, and that a ruler
is only asked for what's held, are guarded wherever the compiler can't prove them. A saved letter is
checked as it's loaded.

## Stet's parts

It uses the starter's look, data_table, code_view, undo, dialog, menus, shortcuts, tabs, toasts,
tooltips, uploads and icons. These might have fitted, and were left:

- **panes**, since a pane is cut off in a printout, and the letter is there to be printed.
- **zoomable**, since enlarged rulers have to be on the paper too.
- **CodeField**, for the lists of blocks, since each line needs its own message and buttons.
- **data_table**, for the list of letters, since that's one choice to make, which a menu does in one
  click.
- **shortcuts' Listener**, since it leaves Ctrl+Z to a text field. The part still names the keys.
- **toasts**, for anything but a refused file, since a problem has to stay until it's fixed.
